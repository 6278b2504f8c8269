# Reviews

## 2027-01-07, of 785c3b6

**Tried.** 16,000 generated untidy folders (nested includes, no `$TTL`, `$GENERATE`, CRLF, swaps, merges and `--ttl`) against a separate reader, which found no wrong record, TTL or serial and no needless refusal. A kill and a disk error at the renames, syncs and removals of a save, each followed by a rerun. Four runs at once, a full disk for the report, links, odd file names, owners and modes, and 60,000 hosts shuffled in one zone. All of those came out right. The bugs are where views, `--skip` and interrupted runs meet something else. There was no name server here to compare with.

Below, each zone's file starts with `$TTL 1h` and `@ IN SOA ns.isp.net. root.isp.net. 1 2 3 4 5`, and the folder is z.

### Bugs, worst first

**1. A reverse record goes into another view, which publishes an internal name.**
- Input: z/corp has `vault A 10.0.0.1`, z/int.rev has `1.0.0 PTR vault.corp.example.`, and z/ext.rev has no more. Run `readdress z --config named.conf 10.0.0.1=10.0.1.1` with this list:

      view int { zone "corp.example" { type master; file "corp"; };
                 zone "10.in-addr.arpa" { type master; file "int.rev"; }; };
      view ext { zone "1.0.10.in-addr.arpa" { type master; file "ext.rev"; }; };

- Right: the record stays in int.rev, as `1.1.0`, or it's blocked. NOTES.md says that it "goes where a lookup would find it", and the list shows that no lookup in `int` reaches ext.rev. SPEC.md's "most specific reverse zone" doesn't speak of views, but no owner would want this.
- Seen: exit 0 with no note. The record leaves int.rev, and `1 PTR vault.corp.example.` is added to ext.rev. Likewise, if both views have the old record, and the new address is in a /24 in one and a /16 in the other, both copies are removed and only the /24 gets one.

**2. A draft that was cut short replaces a good zone, and the original is deleted.**
- Input: z/a.org.zone has `www A 10.0.0.1`, and z/0.10.in-addr.arpa.zone has `1.0 PTR www.a.org.`. Kill `readdress z 10.0.0.1=10.0.1.1` between its two files, as `strace -f -e inject=renameat2:signal=KILL:when=2` does. Then `truncate -s 20 z/.readdress/1`, and run the command again. It takes damage from outside, such as an unfinished copy of the folder. A crash alone didn't cause it.
- Right: it stops and keeps a.org.zone, as it does for a damaged journal. Rule 5 keeps the rest of a file, and README.md said that the drafts which are saved hold the checked text.
- Seen: exit 0, the usual report and "2 files changed". a.org.zone is 20 bytes long, ending in `@ IN SOA ns.`, and no copy of its records is left.

**3. A run on a folder doesn't notice an interrupted run in its subfolder, and the move ends up half made.**
- Input: z/in/a.org.zone has `www A 10.0.0.1` and `ftp A 10.0.0.2`, and z/in/rev/0.10.in-addr.arpa.zone has their reverse records. Kill `readdress z/in 10.0.0.1=10.0.0.2 10.0.0.2=10.0.0.1` as above. Run the same moves on z, and then on z/in.
- Right: the run on z finishes the interrupted one or is refused (rule 6).
- Seen: the run on z swaps the hosts back and exits with 0. Its notes only say that two reverse records stay. The run on z/in then reports the whole swap as made, and exits with 0. Yet www is at 10.0.0.1, whose reverse record names ftp, and the other way round.

**4. A skipped zone's records change without its serial, if a path has a spare slash.**
- Input: z/a.org.zone has `$INCLUDE hosts.inc`, z/b.org.zone has `$INCLUDE /etc/bind/hosts.inc`, and z/hosts.inc has `www A 10.0.0.1`. Run `readdress z --skip b.org.zone --server-folder /etc//bind 10.0.0.1=10.0.1.1`, as a script's `$BASE/bind` may give.
- Right: refused (rule 1), as it is with `/etc/bind`, and with this very option under `--config`.
- Seen: exit 0 with no note. hosts.inc changes, and b.org's serial stays at 1. The same goes for `--server-folder /etc/bind//` or `/etc/bind/.`, and for `$INCLUDE /etc//bind/hosts.inc` with `--server-folder /etc/bind`. With no `--server-folder`, so it does for `$INCLUDE /etc/bind/inc//hosts.inc` when inc/hosts.inc changes.

**5. A listed `redirect` zone's records change without its serial.**
- Input: z/a.org.zone and z/r.db both have `$INCLUDE h.inc`, which has `* A 10.0.0.1`. The list has a.org as a primary, and `zone "." { type redirect; file "r.db"; };`. Run with `--config` and `10.0.0.1=10.0.1.1`.
- Right: refused, as for a skipped zone, or the serial rises. Rule 1 holds "however many zones or views share a file", and this isn't among its exceptions.
- Seen: exit 0 with no note. h.inc changes, and r.db's serial stays at 1.

**6. Skipping an included file makes the run edit another file of that name.**
- Input: z/acme/a.org.zone has `$INCLUDE hosts`, z/hosts has `db A 10.0.0.1`, and z/acme/hosts has `www A 10.0.0.1`. Run `readdress z --skip hosts 10.0.0.1=10.0.1.1`.
- Right: refused. By NOTES.md the path starts at the folder, so it means z/hosts, as it does without `--skip`, and "a zone that's read can't include a skipped file".
- Seen: exit 0 with no note. acme/hosts is edited and reported as www.a.org, and the serial rises, though the zone's real host hasn't moved.

**7. Many skipped zones and many changing files take a minute, where seconds would do.**
- Input: z/live has 50,000 zones with `$INCLUDE ns.inc` and `www A 10.0.0.1`, and z/old has 50,000 more with that include and another address. Run `readdress z -n --skip old 10.0.0.1=10.0.1.1`.
- Right: about 3 seconds, which is what it takes without `--skip`. README.md speaks of 200,000 zones.
- Seen: 44 seconds, against 11 for half as many. It's 69 if the skipped zones write the path in full.

### Gaps for the owner to decide
README.md or NOTES.md allows each of these. Each was tried, and exits with 0 and no note, unless one is mentioned.
- **A skipped zone's relative path that leads nowhere is passed over.** With `--server-folder /etc/bind/zones`, a skipped zone has `$INCLUDE zones/hosts.inc`, for a server whose directory is /etc/bind. hosts.inc changes, and that zone's serial doesn't. Should this be refused too, since the path ends in a changing file's name?
- **Without `--config`, a skipped reverse zone doesn't block.** If the new address's /24 is skipped, the record goes in the /16, where no lookup finds it, even if the /24 gives that address to another host. If the old address's zone is skipped, its record stays without a word.
- **A dynamic zone is edited like any other,** even with a `.jnl` file beside it and `allow-update` on the list. Only NOTES.md says to freeze it first. Should it be refused, or get a note as a signed zone does?
- **A reverse zone whose file has its numbers in reading order gets the wrong name.** With 10.0.1.in-addr.arpa.zone for 10.0.1.0/24, a record for 10.0.1.1 goes in the /8, though the /24 has another host there. The misread file isn't in the report, so a dry run doesn't show its guessed name.
- **A host whose reverse record names its CNAME, or lies behind a DNAME, moves without it.** There's a note, but a blocked record would stop the run, and these don't.
- **Without `--config`, a secondary's cached file is edited,** and its serial raised. A live zone whose file has a backup's ending is left at the old address.
- **The note on SPF records misses some spellings:** `IP6:2001:db8::1` in capitals, and an address that's split between two strings.
- **20,000 reverse records at one address take 33 seconds.**
