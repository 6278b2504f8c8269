# readdress

Moves hosts to new addresses across a folder of hand-kept DNS zone files. It edits their A and AAAA records, moves their reverse (PTR) records into the most specific reverse zone, and raises the serial of each zone that changed. Comments and layout are kept.

    stet build -o tmp/readdress
    tmp/readdress example 192.0.2.10=198.51.100.7 --dry-run

That prints a report and a diff for the zones in example/. Without `--dry-run` it saves them. Then have your name server reload.

## Usage

    readdress [options] FOLDER [OLD=NEW...]

| Option | What it does |
|-|-|
| `-m`, `--moves FILE` | Reads moves from a file that has `OLD NEW` on each line, and comments after `#`. |
| `-n`, `--dry-run` | Shows the changes, and saves nothing. |
| `--drop-blocked` | Removes a reverse record that can't be moved. Otherwise such a record stops the run. |
| `--origin FILE=ZONE` | Names the zone in a file that doesn't say. |
| `--server-folder PATH` | Says where the server sees FOLDER, for `$INCLUDE` lines with full paths. |
| `--skip NAME` | Leaves out a file or a subfolder. |

FILE in `--origin` and NAME are relative to FOLDER. All moves happen at once, so hosts can swap addresses.

Any file below FOLDER that has an SOA record is a zone, apart from hidden files and backups such as `*.bak`. A zone's name comes from `--origin`, or from its own `$ORIGIN` or SOA line, or else from a file name such as `example.com.zone` or `db.example.com`. `$ORIGIN`, `$TTL`, `$INCLUDE`, `$GENERATE` and classless reverse zones (RFC 2317) are understood.

A reverse record moves if it names a host that has the old address. It's blocked if the new address's record names an unrelated host, or if no single zone in the folder answers for the new address. Notes on standard error point out what's left for you, such as an SPF record that mentions an old address.

| Exit code | Meaning |
|-|-|
| 0 | The moves are made, or there was nothing to change. |
| 1 | Refused, for the reasons given. These moves changed nothing. |
| 2 | The command line is wrong, or a file couldn't be read or written. These moves changed nothing. |
| 3 | Saving stopped partway. Run the same command again to finish, as you would after a crash. |
| 4 | The work is done, but its report couldn't be printed. |

NOTES.md has the finer rules.

## How sure it is

**Proved**
- The next serial always looks newer to other servers, and is a larger number unless the old one was 4294967295.
- Given a list of lines with the owners, or TTLs, that they should have, the ones chosen to spell theirs out are just those needed for every line to be read rightly. Building that list and writing the text are checked at run time.
- A new address counts as free for a host exactly when its reverse records, if any, all name other hosts from the same old address. Finding those records, and acting on the answer, are only tested.
- The search among the zones' names returns the longest that matches. Listing those names, and following CNAME records and delegations, are only tested.
- A dry run writes no file, and a save only begins for a plan that has been through the checks below.

**Checked on every run,** by reading the edited zones back before anything is saved
- A zone's serial rises exactly once if its records changed, and otherwise stays put.
- Each zone has exactly the planned records, with their owners and TTLs.
- No reverse record of a host that isn't moving is lost.

These use the program's own zone reader, which hasn't been compared with a name server's.

**Only tested**
- Reading zone files, telling which files are zones, and keeping comments and layout.
- Which reverse records move and where, against a plain model on generated zones.
- That a kill, a power cut, a failing disk, a second run or an edit by hand during a save loses nothing, by simulation.
- Size: 64,000 hosts in 1,000 zones move in about 2 seconds and 200 MB.
