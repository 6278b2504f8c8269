# Reviews

Bugs 1, 2, 4, 8 and 9 have been mended, and a run that finishes an interrupted one no longer ends with "nothing was changed". The rest stand.

## 2027-01-07, of 785c3b6

**Tried.** 16,000 generated untidy folders (nested includes, no `$TTL`, `$GENERATE`, CRLF, swaps, merges and `--ttl`) against a separate reader, which found no wrong record, TTL or serial and no needless refusal. A kill and a disk error at the renames, syncs and removals of a save, each followed by a rerun. Four runs at once, a full disk for the report, links, odd file names, owners and modes, and 60,000 hosts shuffled in one zone. All of those came out right. The bugs are where views, `--skip` and interrupted runs meet something else. There was no name server here to compare with.

Below, each zone's file starts with `$TTL 1h` and `@ IN SOA ns.isp.net. root.isp.net. 1 2 3 4 5`, and the folder is z.

### Bugs, worst first

**1. A reverse record goes into another view, which publishes an internal name.**
- Input: z/corp has `vault A 10.0.0.1`, z/int.rev has `1.0.0 PTR vault.corp.example.`, and z/ext.rev has no more. Run `readdress z --config named.conf 10.0.0.1=10.0.1.1` with this list:

      view int { zone "corp.example" { type master; file "corp"; };
                 zone "10.in-addr.arpa" { type master; file "int.rev"; }; };
      view ext { zone "1.0.10.in-addr.arpa" { type master; file "ext.rev"; }; };

- Right: the record stays in int.rev, as `1.1.0`, or it's blocked. NOTES.md says that it "goes where a lookup would find it", and the list shows that no lookup in `int` reaches ext.rev. SPEC.md's "most specific reverse zone" doesn't speak of views, but no owner would want this.
- Seen: exit 0 with no note. The record leaves int.rev, and `1 PTR vault.corp.example.` is added to ext.rev. Likewise, if both views have the old record, and the new address is in a /24 in one and a /16 in the other, both copies are removed and only the /24 gets one.

**2. A draft that was cut short replaces a good zone, and the original is deleted.**
- Input: z/a.org.zone has `www A 10.0.0.1`, and z/0.10.in-addr.arpa.zone has `1.0 PTR www.a.org.`. Kill `readdress z 10.0.0.1=10.0.1.1` between its two files, as `strace -f -e inject=renameat2:signal=KILL:when=2` does. Then `truncate -s 20 z/.readdress/1`, and run the command again. It takes damage from outside, such as an unfinished copy of the folder. A crash alone didn't cause it.
- Right: it stops and keeps a.org.zone, as it does for a damaged journal. Rule 5 keeps the rest of a file, and README.md said that the drafts which are saved hold the checked text.
- Seen: exit 0, the usual report and "2 files changed". a.org.zone is 20 bytes long, ending in `@ IN SOA ns.`, and no copy of its records is left.

**3. A run on a folder doesn't notice an interrupted run in its subfolder, and the move ends up half made.**
- Input: z/in/a.org.zone has `www A 10.0.0.1` and `ftp A 10.0.0.2`, and z/in/rev/0.10.in-addr.arpa.zone has their reverse records. Kill `readdress z/in 10.0.0.1=10.0.0.2 10.0.0.2=10.0.0.1` as above. Run the same moves on z, and then on z/in.
- Right: the run on z finishes the interrupted one or is refused (rule 6).
- Seen: the run on z swaps the hosts back and exits with 0. Its notes only say that two reverse records stay. The run on z/in then reports the whole swap as made, and exits with 0. Yet www is at 10.0.0.1, whose reverse record names ftp, and the other way round.

**4. A skipped zone's records change without its serial, if a path has a spare slash.**
- Input: z/a.org.zone has `$INCLUDE hosts.inc`, z/b.org.zone has `$INCLUDE /etc/bind/hosts.inc`, and z/hosts.inc has `www A 10.0.0.1`. Run `readdress z --skip b.org.zone --server-folder /etc//bind 10.0.0.1=10.0.1.1`, as a script's `$BASE/bind` may give.
- Right: refused (rule 1), as it is with `/etc/bind`, and with this very option under `--config`.
- Seen: exit 0 with no note. hosts.inc changes, and b.org's serial stays at 1. The same goes for `--server-folder /etc/bind//` or `/etc/bind/.`, and for `$INCLUDE /etc//bind/hosts.inc` with `--server-folder /etc/bind`. With no `--server-folder`, so it does for `$INCLUDE /etc/bind/inc//hosts.inc` when inc/hosts.inc changes.

**5. A listed `redirect` zone's records change without its serial.**
- Input: z/a.org.zone and z/r.db both have `$INCLUDE h.inc`, which has `* A 10.0.0.1`. The list has a.org as a primary, and `zone "." { type redirect; file "r.db"; };`. Run with `--config` and `10.0.0.1=10.0.1.1`.
- Right: refused, as for a skipped zone, or the serial rises. Rule 1 holds "however many zones or views share a file", and this isn't among its exceptions.
- Seen: exit 0 with no note. h.inc changes, and r.db's serial stays at 1.

**6. Skipping an included file makes the run edit another file of that name.**
- Input: z/acme/a.org.zone has `$INCLUDE hosts`, z/hosts has `db A 10.0.0.1`, and z/acme/hosts has `www A 10.0.0.1`. Run `readdress z --skip hosts 10.0.0.1=10.0.1.1`.
- Right: refused. By NOTES.md the path starts at the folder, so it means z/hosts, as it does without `--skip`, and "a zone that's read can't include a skipped file".
- Seen: exit 0 with no note. acme/hosts is edited and reported as www.a.org, and the serial rises, though the zone's real host hasn't moved.

**7. Many skipped zones and many changing files take a minute, where seconds would do.**
- Input: z/live has 50,000 zones with `$INCLUDE ns.inc` and `www A 10.0.0.1`, and z/old has 50,000 more with that include and another address. Run `readdress z -n --skip old 10.0.0.1=10.0.1.1`.
- Right: about 3 seconds, which is what it takes without `--skip`. README.md speaks of 200,000 zones.
- Seen: 44 seconds, against 11 for half as many. It's 69 if the skipped zones write the path in full.

### Gaps for the owner to decide
README.md or NOTES.md allows each of these. Each was tried, and exits with 0 and no note, unless one is mentioned.
- **A skipped zone's relative path that leads nowhere is passed over.** With `--server-folder /etc/bind/zones`, a skipped zone has `$INCLUDE zones/hosts.inc`, for a server whose directory is /etc/bind. hosts.inc changes, and that zone's serial doesn't. Should this be refused too, since the path ends in a changing file's name?
- **Without `--config`, a skipped reverse zone doesn't block.** If the new address's /24 is skipped, the record goes in the /16, where no lookup finds it, even if the /24 gives that address to another host. If the old address's zone is skipped, its record stays without a word.
- **A dynamic zone is edited like any other,** even with a `.jnl` file beside it and `allow-update` on the list. Only NOTES.md says to freeze it first. Should it be refused, or get a note as a signed zone does?
- **A reverse zone whose file has its numbers in reading order gets the wrong name.** With 10.0.1.in-addr.arpa.zone for 10.0.1.0/24, a record for 10.0.1.1 goes in the /8, though the /24 has another host there. The misread file isn't in the report, so a dry run doesn't show its guessed name.
- **A host whose reverse record names its CNAME, or lies behind a DNAME, moves without it.** There's a note, but a blocked record would stop the run, and these don't.
- **Without `--config`, a secondary's cached file is edited,** and its serial raised. A live zone whose file has a backup's ending is left at the old address.
- **The note on SPF records misses some spellings:** `IP6:2001:db8::1` in capitals, and an address that's split between two strings.
- **20,000 reverse records at one address take 33 seconds.**

## 2027-01-07, of 9487fa1

The code is the same as above, so bugs 1 to 7 stand, and the numbers go on from there. The zones' files start as above, unless their whole text is given.

**Tried.** 7,500 generated folders with classless zones, CNAME records and IPv6, with and without `--config` and `--drop-blocked`, judged by a separate lookup of each address before and after. Each dry run's diff was put through `patch`, and gave the files that the real run saved. 27,000 dry runs on damaged zones and lists, with no panic, hang or "can't be edited safely". Access lists and extended attributes, closed standard streams, a named pipe in the folder, odd spellings of `--skip` and of addresses, a diff of 120,000 shuffled hosts, 30,000 includes, 10,000 `--skip` options and a 300 MB log in the folder. All of those came out right. The bugs are mostly in zones that are put together from includes. There was no name server here to compare with.

### Bugs, worst first

**8. A zone whose SOA record is in an included file can be read under a wrong name unasked, so a host moves without its reverse record.**
- Input: z/acme.org.txt is just `$INCLUDE head.inc` and `www A 10.0.0.1`. z/head.inc is `$TTL 1h` and `acme.org. IN SOA ns.isp.net. root.isp.net. 1 2 3 4 5`. z/0.10.in-addr.arpa.zone has `1.0 PTR www.acme.org.`. Run `readdress z 10.0.0.1=10.0.1.1`.
- Right: the reverse record moves, since README.md takes a zone's name from its SOA line before its file's. Or the run asks for `--origin`, as NOTES.md says of this very file name, and as it does if the SOA's owner is `@`.
- Seen: exit 0. The report calls the zone `acme.org.` and the host `www.acme.org.txt.`. The host moves, and its reverse record stays, with a note that www.acme.org "isn't a host at 10.0.0.1". No host is at the old address now, so a second run can't mend it. The same happens if head.inc has `$ORIGIN acme.org.` and `@ IN SOA`.

**9. If a reverse zone's own file has only `$INCLUDE` lines, its first record goes in one of the included files, or the move is refused.** A new network's zone may well look like that.
- Input: z/a.org.zone has `www A 10.0.0.1`, and z/0.0.10.in-addr.arpa.zone has `1 PTR www.a.org.`. z/1.0.10.in-addr.arpa.zone is just `$INCLUDE soa.inc` and `$INCLUDE K1.key`. soa.inc has the usual two lines, and K1.key is `1.0.10.in-addr.arpa. IN DNSKEY 256 3 13 AAAA`. Run `readdress z 10.0.0.1=10.0.1.1`.
- Right: the record is added to 1.0.10.in-addr.arpa.zone. NOTES.md says that "a new reverse record goes in the zone's own file".
- Seen: exit 0 with no note. `1 PTR www.a.org.` is added to the key's file, K1.key. The report says "1.0.10.in-addr.arpa.zone: added", but that file hasn't changed, and K1.key isn't named.
- Also seen: in place of K1.key, let both reverse zones include ns.inc, which is `@ NS ns.isp.net.`. This fair move is then refused, with "0.0.10.in-addr.arpa.zone can't be edited safely". If all that the new zone includes is one header that both share, `--config` blocks the record because the zone "shares its file", though no other zone has its own file.

**10. An empty `--server-folder` lets a skipped zone's records change without its serial.** It's close to bug 4, but happens with `--config` too.
- Input: the files of bug 4. Run `readdress z --skip b.org.zone --server-folder "" 10.0.0.1=10.0.1.1`, as a script's unset variable gives.
- Right: exit 2, as for an empty `--skip`, or refused (rule 1), as it is without the option. An empty path doesn't settle which file /etc/bind/hosts.inc is.
- Seen: exit 0 with no note. hosts.inc changes, and b.org's serial stays at 1.

**11. A folder of the user's that's called `.readdress` is deleted, even by a refused run.**
- Input: the files of bug 2, and z/.readdress/moves.txt, which has `10.0.0.1 11.0.1.1`. Run `readdress z -m z/.readdress/moves.txt`. It takes a user who picks that name for the tool's own files.
- Right: moves.txt is kept. It's neither a draft nor a journal, and "a refused run changes nothing" (rule 6). The documents say that a run leaves `.readdress` behind, but not that one is emptied.
- Seen: exit 1, since the record is blocked, and "nothing was changed". z/.readdress is gone, with moves.txt. A run that succeeds deletes it too, with any other file in it and without a word.

**12. Many classless zones with names such as `net64` take a minute, where seconds would do.**
- Input: the files of bug 2, and 2,000 zones for /24s. Each of those delegates four blocks, as in `net64 NS ns.isp.net.` and `$GENERATE 64-127 $ CNAME $.net64`. Each block has 64 reverse records, in a file such as net64.0.16.172.in-addr.arpa.zone with no `$ORIGIN`. Run `readdress z -n 10.0.0.1=10.0.1.1`.
- Right: about 4 seconds, which is what it takes if the blocks are called `64-26` and so on.
- Seen: 54 seconds, against 15 for half as many and 3.4 for a quarter.

### Gaps for the owner to decide
README.md or NOTES.md allows each of these. Each was tried, and exits with 0 and no note, unless one is mentioned.
- **After an interrupted swap, a rerun with one more move undoes the swap.** It finishes the first run, prints that run's report, and swaps the hosts back. Should it be refused if it shares any move with the interrupted run?
- **After an interrupted run, a rerun with the same moves ignores a changed `--skip`.** A zone that's no longer skipped stays at the old address.
- **A run that finishes an interrupted one takes the other files on trust.** If the new address has meanwhile been given to another host in an included file, the new reverse record is put beside that host's (rule 3). If a draft is removed without being merged, the report still says "serial 1 -> 2" of a serial that stays at 1. And if its own moves are then refused, its last line is "nothing was changed", though it has just replaced files.
- **A host can move onto an address that another customer's host still has,** if that one has no reverse record or the moved one has none. A typing mistake in NEW would do that. Should it get a note, as an unused OLD does?
- **A wildcard reverse record doesn't block.** With `* PTR gw.other.org.` in the new /24, the address is taken from that host, though a placeholder on a line of its own stops the run.
- **With `--config`, a reverse record in a secondary or unlisted zone stays without a word,** and the new address gets none, even if its zone is here.
- **With `--config`, a zone that has no `type` of its own is passed over,** as with `zone "c.org" { template p; };`. A file that it includes changes without its serial, as in bug 5.
- **A zone that another includes whole has its serial raised for the other's change.** If b.org.zone is `$INCLUDE a.org.zone` and `x A 10.0.0.1`, a.org's serial rises too, and the report doesn't name a.org.zone.
- **Three more wrong guesses at a zone's name get through.** Only a careful look at the report shows them.
  - a.org.rev, whose reverse records have their names in full, is read as a.org. A record that moves within it goes to the /8, though a.org.rev gives the new address to another host.
  - 0-26.1.0.10.in-addr.arpa.zone holds the zone `0/26`, whose slash can't be in a file's name. If the /24 has the CNAME records but no NS record, the new record goes in the /24, though the block has another host there.
  - acme.org/zone.txt is read as `zone.txt`, and its host moves without its reverse record. There's a note, as in bug 8.
- **`--origin` isn't compared with the SOA record.** With `--origin f=a.or` for a file that says `a.org. SOA`, the host moves without its reverse record, with the same note. `--config` refuses such a zone.
