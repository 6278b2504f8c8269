# readdress

Moves hosts to new addresses across a folder of hand-kept DNS zone files. It edits their A and AAAA records, moves their reverse (PTR) records into the most specific reverse zone, and raises the serial of each zone that changed. Comments and layout are kept.

    stet build -o tmp/readdress
    tmp/readdress example 192.0.2.10=198.51.100.7 --dry-run

That prints a report and a diff for the zones in example/. Without `--dry-run` it saves them. Then have your name server reload.

## Usage

    readdress [options] FOLDER [OLD=NEW...]

| Option | What it does |
|-|-|
| `-m`, `--moves FILE` | Reads moves from a file that has `OLD NEW` on each line, and comments after `#`. |
| `--config FILE` | Takes the zones and their names from the name server's own list, such as named.conf. |
| `-n`, `--dry-run` | Shows the changes, and saves nothing. |
| `--drop-blocked` | Removes a reverse record that can't be moved. Otherwise such a record stops the run. |
| `--origin FILE=ZONE` | Names the zone in a file that doesn't say. It can't be given with `--config`. |
| `--server-folder PATH` | Says where the server sees FOLDER, for full paths in the list and in `$INCLUDE` lines. |
| `--skip NAME` | Leaves out a file or a subfolder. |
| `--ttl TTL` | Gives this TTL to every A and AAAA record at an OLD address. |

FILE in `--origin` and NAME are relative to FOLDER. Only `--origin` and `--skip` can be repeated, and a file has one `--origin`. All moves happen at once, so hosts can swap addresses.

Without `--config`, any file below FOLDER that has an SOA record is a zone, apart from hidden files and backups such as `*.bak`. A zone's name comes from `--origin`, or from its SOA line and any `$ORIGIN` above that, even in an included file, or else from a file name such as `example.com.zone` or `db.example.com`. Not every wrong guess can be noticed, so check the names in a dry run. `$ORIGIN`, `$TTL`, `$INCLUDE`, `$GENERATE` and classless reverse zones (RFC 2317) are understood. A `$GENERATE` line may stand for up to 1,000,000 records, counting by its step. A longer one makes its zone unreadable, so the run is refused.

A run is refused if it would change a file that a skipped zone includes, directly or through other files, since that zone's serial wouldn't rise. Stop skipping the zone or, if it's only a copy, give it a backup's name or move it out of the folder. With `--config`, take it off the list instead. It's also refused if such a zone has an `$INCLUDE` path that can't be followed, and that ends in the name of a changing file, or of one that includes it. That means a path with `../` in it that leads to no file here, or a full path when there's no `--server-folder` to settle which file it is. Any other path that leads to no file here is passed over. If a skipped file can't be opened, what it includes isn't known, and the run goes on with a note where that may matter.

A reverse record moves if it names a host that has the old address. It's blocked if the new address's record names an unrelated host, or if no single zone in the folder answers for the new address. Views aren't known without `--config`, so then a record may leave one view's file for another's. Notes on standard error point out what's left for you, such as an SPF record that mentions an old address.

| Exit code | Meaning |
|-|-|
| 0 | The moves are made, or there was nothing to change. |
| 1 | Refused, for the reasons given. Nothing was changed, unless the last line says otherwise. |
| 2 | The command line is wrong, or a file couldn't be read or written. Nothing was changed, unless the last line says otherwise. |
| 3 | Saving stopped partway. Run the same command again to finish, as you would after a crash. |
| 4 | The work is done, but its report couldn't be printed. |

An unfinished move keeps its drafts in `.readdress`, in FOLDER, and the next run finishes it first. If that run then fails, whatever its exit code, its last line says that the earlier moves are made. Don't give those again, since that would undo a swap. If a draft that's still to be put in place has been damaged, the next run is refused, and names it. Put back a whole copy of it, or make the moves in its file by hand and remove the draft.

### Lowering the TTL first

So that caches let go of the old address quickly, lower the TTL with a move to the same address:

    tmp/readdress example --ttl 5m 192.0.2.10=192.0.2.10

Reload the server, and wait until the old TTL has run out, which here takes an hour. Then move the host:

    tmp/readdress example 192.0.2.10=198.51.100.7

Once it has settled in, raise the TTL again at its new address. Or give `--ttl` with the move, to do both at once.

    tmp/readdress example --ttl 1h 198.51.100.7=198.51.100.7

TTL is spelled as in a zone file (`300`, `5m`, `1h30m`), from 0 to 2147483647 seconds, and is written as given. The report shows each change in seconds, as in `TTL 3600 -> 300`. Reverse records keep their TTLs. If a host is left with two TTLs among its A records in one zone, or among its AAAA records, a note names it, since servers use only one.

### With the server's list

    tmp/readdress example --config example/named.conf --server-folder /etc/bind --skip /etc/rndc.key 192.0.2.10=198.51.100.7 --dry-run

The list has BIND's syntax, and may lie outside FOLDER. The zones are those of `type primary` or `master`, at its top or in a `view`, and its `include` statements are followed. Each zone is read under its listed name, whatever its file is called, and a listed `X.signed` stands for X. No other file is changed or can stop the run, though it still gets a note if it mentions an old address.

- **Paths.** A relative `file`, `include` or `$INCLUDE` path starts at the `directory` in `options`, or else at FOLDER. An `include` only uses a `directory` that comes before it. A full path is found in FOLDER by `--server-folder`.
- **Shared files.** A file that serves several zones, as with parked domains, is edited once, and its serial rises once. A reverse record that would have to be added to it is blocked, and any other edit that's wrong for one of its zones refuses the run.
- **Views.** A reverse record is blocked if moving it would add it to a view that had no copy of it. So it is if a view that had a copy, and has a primary zone for the new address, would be left without it. A zone that's listed with `in-view` is in both views.
- **Zones that aren't edited.** A listed zone whose file is skipped is a skipped zone. A new reverse record is blocked if such a zone, or a secondary, is more specific than the one that it would go in.
- **Failures.** The run is refused, with the list's file and line, for broken syntax, a loop of includes, a primary zone with no `file` or a zone that's twice in one view. So it is if an `include` or a primary zone's file is missing or outside FOLDER, and one that can't be opened is exit 2. To go on without such a file, as with the key above, give `--skip` its path as the list writes it. A list with no primary zone is refused too.

NOTES.md has the finer rules, and REVIEWS.md the known bugs.

## How sure it is

**Checked on every run.** Before anything is saved, the edited zones are read back and compared with the old ones, without trusting the code that edited them. It's proved that no edit is saved without these checks, and that one which passes them keeps these rules, for every zone that's read, of any size (`keeps_rules` in src/plans.stet):
- A zone's serial rises exactly once if its records changed, and otherwise stays put. One rise is to the next number or to today's date, as NOTES.md says.
- Every moving address is replaced, and with `--ttl`, every address record that was at an OLD address has that TTL. Reverse records and the serial aside, no record is lost, added or otherwise changed.
- Every line that stays has the owner that it had. It also keeps its TTL, unless `--ttl` gives it one.
- A reverse record is removed exactly when its host leaves that address for good. So an unrelated host's is never lost, and nor is a moved host's at another address.
- A moved host's reverse record ends up in the most specific of these zones for the new address. It may be missing only with `--drop-blocked`, and then only if it's blocked.
- No other reverse record appears. A new one is in its zone's own file, has the TTL of one of its old copies, and only shares its name with those of hosts that had an old address in common with its own.
- With `--config`, a new reverse record only appears in views that had a copy of it. Unless `--drop-blocked` is given, no view that had a copy is found to be left without it. Finding each zone's views is only tested. So is telling whether a view would be left without a record, and the editing and the checks share that code.
- The rest of each file is the same, byte for byte and in order. In a line that stays, only the address, the serial or the TTL from `--ttl` is replaced, and only an owner or a TTL is added. The spaces beside those may change, and a file's last line may gain a line break. A removed record may leave its comments behind. A file that isn't part of a zone isn't changed.
- No comment is lost, though one may go to another changed file.
- With `--config`, the zones in these rules are just the listed primary zones that aren't skipped, each under its listed name, and each zone of a shared file is judged by itself. No new reverse record goes in a zone whose own file is shared. Reading the list, and finding which files are skipped or shared, is only tested.

The editing itself isn't proved to meet these rules, so a slip in it would show as a refusal that says "can't be edited safely".

**Proved,** with no check at run time
- The next serial always looks newer to other servers, and is a larger number unless the old one was 4294967295.
- A new reverse record isn't hidden by a delegation or a CNAME record in its zone, or by a more specific zone that's read. With `--config`, nor is it hidden by a more specific secondary or skipped zone that was found on the list. Without `--config`, a skipped zone may hide it.
- A new reverse record has the address's usual name, wherever that will do. Only a CNAME record or a classless zone gives it another. If a zone here holds the usual name, every view of the closest such zone must first have a CNAME record there, or delegate the network.
- The lines that are chosen to have an inherited owner or TTL written out are just those that would otherwise get the wrong one. Working out what each line should have is only tested.
- A new address counts as free for a host exactly when its reverse records, if any, all name other hosts from the same old address. Gathering those records and hosts is only tested.
- A run never changes a file that a skipped zone was found to include, through any number of other files. Nor does it go on if that zone has a path that can't be followed, and that ends in the name of a changing file or of one that includes it. Finding the skipped zones and their `$INCLUDE` lines, and telling which file a path means or may mean, is only tested.
- The TTL that the checks ask for is the one given with `--ttl`, read as in a zone file, and is at most 2147483647. Without `--ttl` they let no line's TTL change. That every valid spelling is accepted is only tested.
- Reading one `$GENERATE` line never adds more than 1,000,000 records to its zone. That a line within the limit is read in full, and a longer one refused at once, is only tested.
- A dry run writes no file. A real run first writes the checked text as drafts, in `.readdress`, and records its hash. A draft only replaces a file once the file has been compared with the text that the draft was made from, and the draft with that hash. The comparing itself is only tested.
- A run that completes its moves keeps its record of them until it has printed its report, or a message in its place.

**Where the proofs stop**
- They're about zones as this program reads them. Its reader is only tested, and hasn't been compared with a name server's. The same goes for telling which files are zones, and what each is called, and for reading the server's list.
- Without `--config`, they take all views as one. With it, they don't know which view a secondary zone is copied from.
- They don't cover a zone that's neither read nor skipped, such as a listed `redirect` zone. A file that it includes may change without its serial.
- Where a CNAME record or a classless zone leads is only tested, and the editing and the checks share that lookup.
- The two short functions that the checks use to compare a rewritten line with the old one, and to find comments, are only tested.
- They take the command line and the folder's contents as they were read, and end where the drafts are put in place. A draft could still be changed in the instant between its last reading and its use. A run that finishes an interrupted one only finds the drafts if it's given the same FOLDER, and can't check those that an older version wrote.

**Only tested**
- That a fair move is made and not refused, against a plain model and on generated untidy folders.
- Which host gets the reverse record where addresses merge, which of a record's copies is moved, where in the file a new line goes and how it's spelled, that a comment goes with its record, and that an owner or a TTL is only added where it's needed.
- That runs on generated lists, whose zones and views share files or have their own reverse zones, do what a plain model does.
- The report, the notes, and the last line of a run that fails.
- That quotes around names change nothing, and nor do spare slashes and `.` parts in paths, by making generated moves with and without them.
- That a kill, a power cut, a failing disk, a second run or an edit by hand during a save loses nothing, and that a rerun notices a file that was put back, a damaged draft or another `--ttl`, by simulation.
- Size: 64,000 hosts in 1,000 zones move in about 2 seconds and 230 MB, with or without `--ttl`, which was measured by hand. So do they with `--config`, where a dry run for 200,000 parked zones takes about 2 seconds and 400 MB, and files that no zone reaches aren't held in memory. Each record of a `$GENERATE` line is held in memory, so the longest line takes about 4 seconds and 960 MB, and several lines add up. Skipped files are searched for includes without being held in memory, at up to 3 seconds for each GB.
