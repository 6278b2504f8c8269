# readdress

When servers move to new addresses, their records have to change in many DNS zone files at once. This command makes those changes in a folder of zone files that people keep by hand. It edits the hosts' A and AAAA records, moves their reverse (PTR) records into the most specific reverse zone, and raises the serial of each zone that changed. Comments and layout are kept. If a move can't be made safely, the command says why and changes nothing.

## Moving a host

Build the program, and try it on a copy of the zones in example/. The dry run shows a diff and saves nothing. The last command moves the host at 192.0.2.10 to 198.51.100.7.

    stet build -o tmp/readdress
    cp -R example tmp/zones
    tmp/readdress tmp/zones 192.0.2.10=198.51.100.7 --dry-run
    tmp/readdress tmp/zones 192.0.2.10=198.51.100.7

It prints a note on what's left for you to look at, and then reports each change:

```
readdress: note: acme.example.zone:8: this TXT record still mentions 192.0.2.10
100.51.198.in-addr.arpa.zone: 100.51.198.in-addr.arpa. serial 3 -> 4
100.51.198.in-addr.arpa.zone: added 7.100.51.198.in-addr.arpa. PTR mail.acme.example.
2.0.192.in-addr.arpa.zone: 2.0.192.in-addr.arpa. serial 7 -> 8
2.0.192.in-addr.arpa.zone:6: removed 10.2.0.192.in-addr.arpa. PTR mail.acme.example.
acme.example.zone: acme.example. serial 41 -> 42
acme.example.zone:11: mail.acme.example. 192.0.2.10 -> 198.51.100.7
3 files changed
```

Afterward, have your name server reload its zones.

Each file below the folder counts as a zone if it has an SOA record, unless it's hidden or a backup. If a file doesn't give its zone's name, the name is guessed from the file's, as with `example.com.zone`. Not every wrong guess can be noticed, so check the names in a dry run. The command understands `$ORIGIN`, `$TTL`, `$INCLUDE`, `$GENERATE` and classless reverse zones (RFC 2317).

A reverse record moves if it names a host that has the old address. It's *blocked* if the new address's record names an unrelated host, or if no single zone in the folder answers for the new address.

## Options and exit codes

    readdress [options] FOLDER [OLD=NEW...]

All the moves happen at once, so hosts can swap addresses.

| Option | What it does |
|-|-|
| `-m`, `--moves FILE` | Reads moves from a file that has `OLD NEW` on each line, and comments after `#`. |
| `-n`, `--dry-run` | Shows the changes, and saves nothing. |
| `--config FILE` | Takes the zones and their names from the name server's own list, such as named.conf. |
| `--drop-blocked` | Removes a reverse record that's blocked. Otherwise such a record stops the run. |
| `--origin FILE=ZONE` | Names the zone in a file of FOLDER. It can be repeated, but can't be given with `--config`. |
| `--server-folder PATH` | Says where the server sees FOLDER, for full paths in the list and in `$INCLUDE` lines. |
| `--skip NAME` | Leaves out a file or a subfolder of FOLDER, and can be repeated. A run is refused if it would change a file that a skipped zone includes. |
| `--ttl TTL` | Gives a TTL, such as `300` or `1h30m`, to every A and AAAA record at an OLD address. |

| Exit code | Meaning |
|-|-|
| 0 | The moves are made, or there was nothing to change. |
| 1 | The run was refused, for the reasons given. Nothing was changed, unless the last line says otherwise. |
| 2 | The command line is wrong, or a file couldn't be read or written. Nothing was changed, unless the last line says otherwise. |
| 3 | Saving stopped partway. Run the same command again to finish, as you would after a crash. |
| 4 | The work is done, but its report couldn't be printed. |

An interrupted run leaves its drafts in `.readdress`, in FOLDER, and the next run finishes it first. If that run then fails, its last line says that the earlier moves are made. Don't give those again, since that would undo a swap.

### Lowering the TTL first

So that caches let go of the old address quickly, lower the TTL with a move to the same address. Reload the server, and wait until the old TTL has run out. Then move the host, and raise the TTL again once it has settled in.

    cp -R example tmp/staged
    tmp/readdress tmp/staged --ttl 5m 192.0.2.10=192.0.2.10
    tmp/readdress tmp/staged 192.0.2.10=198.51.100.7
    tmp/readdress tmp/staged --ttl 1h 198.51.100.7=198.51.100.7

### With the server's list

With `--config`, nothing is guessed. Only the primary zones on BIND's list are edited, each under its listed name, and a reverse record is also blocked if a view would gain it, or would miss it in a zone of its own. If the list names a file that can't be read, such as the key below, give `--skip` its path as the list writes it.

    tmp/readdress example --config example/named.conf --server-folder /etc/bind --skip /etc/rndc.key 192.0.2.10=198.51.100.7 --dry-run

NOTES.md has the finer rules.

## Known limits

- An interrupted run is only found by a run on the same FOLDER. A rerun with one more move undoes an interrupted swap.
- A file that a zone includes can change without that zone's serial, if it's a `redirect` zone or has only a `template`, or if it's skipped and `--server-folder` is empty or relative.
- Skipping an included file can make a zone take another file of that name, beside it.
- A run deletes `.readdress`, even if you have put files of your own in it.
- A dynamic zone has to be frozen first.
- A host can move onto another's address with no note, unless their reverse records clash.
- Tens of thousands of skipped zones are slow, and so are thousands of classless zones with names like `net64`.

## What is proved, and what is only tested

**These rules are checked on every run.** Before anything is saved, the edited zones are read back and compared with the old ones. It's proved that no edit is saved without that check, and that an edit which passes it keeps these rules in every zone that's read:
- A zone's serial rises exactly once if its records changed, and otherwise stays put.
- Every moving address is replaced, and every address record at an OLD address gets the TTL from any `--ttl`. Otherwise each line that stays keeps its owner and its TTL.
- A reverse record is removed only when its host leaves that address, so an unrelated host's is never lost. It arrives in the most specific of those zones, unless it's blocked and may be dropped. It never lands beside an unrelated host's or, with `--config`, in a view that had no copy of it.
- No other record changes, no comment is lost, and the rest of the text stays as it was, apart from an owner or a TTL that's written in, and the spacing at an edit.

The editing itself isn't proved, so an edit that fails the check is refused with "can't be edited safely". That may be a fair refusal, as when a changed zone shares its SOA record with an unchanged one.

**These rules are proved too.** A new serial always looks newer to other servers. A file that a skipped zone was found to include never changes. A dry run writes no file, and a real run only replaces a file after comparing it with what was read, and its draft with what was checked. An older version's drafts are taken on trust.

**The rest is only tested,** much of it against plain models and on simulated disks:
- The proofs are about zones as this program reads them. Reading the zones and the list, naming the zones and finding which files are skipped or shared are only tested, and haven't been compared with a name server.
- The check relies on some code that's only tested. That code follows CNAME records and classless zones, tells whether a view would lose a record, compares lines and files, and finds comments.
- Tests show that a fair move isn't refused, that the report and the notes are right, and that a kill, a power cut, a failing disk or a second run during a save loses nothing.
- Tests move 64,000 hosts in 1,000 zones. Measured by hand, that takes about 2 seconds and 230 MB.
