# Notes

## Open questions
- **Should a run be refused if a skipped zone's `$INCLUDE` path can't be followed,** as with `/etc/bind/hosts.inc` and no `--server-folder`, or `../zones/hosts.inc`? Nothing here says whether that's the folder's hosts.inc. If it is, rule 1 is broken for that zone, and if it isn't, nothing skipped may stop the run. For now the run goes on, with a note if the path ends in the name of a file that changes.
- **Should a folder's `$GENERATE` lines have a limit between them?** For now only each line has one, so several of the longest can still use up the memory.

## Rules that must always hold
1. A zone's serial rises exactly once if its records changed, and otherwise stays put. That goes for a skipped zone too, so nothing that it includes may change. The only exceptions are a skipped file that can't be opened and a symbolic link, which get notes.
2. Removing or adding a line never changes the owner, or the TTL, that another line inherits.
3. A reverse record belonging to an unrelated host is never overwritten or removed, and no new one is put beside it.
4. Every address record of a moved host gets the new address, and its reverse record ends up in the most specific reverse zone.
5. Everything else in a file stays as it was written, and no comment is lost.
6. A move is never left half made: a refused run changes nothing, and an interrupted one is finished by the next.
7. Putting quotes around a name never changes which records move, or whether a run is refused.

## Other rules
- A serial that looks like YYYYMMDDnn jumps to today's date in UTC if that's higher. Any other goes up by one, and the one after 4294967295 is 1, which other servers take for newer (RFC 1982).
- A zone whose records come out the same, as when one host's two addresses are swapped, isn't touched.
- A blocked reverse record refuses the whole run, unless `--drop-blocked` is given. A placeholder such as pool-7.isp.example counts as an unrelated host.
- A move is within IPv4 or within IPv6. Several old addresses may move to one new one, and then the reverse record that's met first blocks those of unrelated hosts.
- An address record is edited even if its host already has the new address, which leaves a duplicate that servers ignore.
- A host that had no reverse record doesn't get one. A reverse record at an old address that names anyone else stays, with a note.
- A reverse record whose host has no address record here stays, with a note. That includes one that names a CNAME of the host, or a name that only a wildcard covers.
- A moved host's reverse record stays, with a note, if none of its addresses is known to lead there.
- DNAME records aren't followed. A reverse record behind one stays with a note, and a new address behind one is blocked.
- An address record outside its file's zone is edited and takes its reverse record along. A moved host's reverse record moves even from a zone that a more specific one hides.
- A reverse record stays where it is, and is copied, if its host will still have that address.
- A moved reverse record keeps its TTL and the comment on its line. If it has copies in several zones, all are removed, and the one that a lookup finds is moved. Comments on other lines stay where they are, and so does the comment of a record that's dropped or was already at its new address.
- A new reverse record goes in the zone's own file, after the nearest lower name.
- A reverse record goes where a lookup would find it. So if the /24 is in the folder, a classless zone is used only where every view of the /24 has a CNAME record that leads to it.
- Two files may hold views of one zone, and both are edited. A reverse record that would have to go into one of them is blocked.
- Any zone that can't be read stops the run. So does an unknown record type, unless it's written as TYPEnnn, and so does a file that has both a zone's text and NUL bytes, such as UTF-16 or a tar archive.
- A name that's wholly in double quotes is the same name as without them, wherever a zone file has one. Any other quote, such as an escaped one, is part of the name. A line that stays keeps its quotes, and reports, notes and new reverse records spell the name without them.
- A record that comes from `$GENERATE` is never edited. If it would have to be, the run is refused.
- An included file whose first line inherits its owner gets that owner written in, if the move changes the line above the `$INCLUDE`.
- A name that's guessed from a file's has to be confirmed with `--origin` if it looks wrong. That's when it looks like a reverse zone's and no address leads to it, as with `pri.2.0.192.in-addr.arpa`, or when an old address's reverse record suggests another, as www.acme.org does for the www in `acme.org.txt`. The second also goes for an included file that has the SOA record.
- A file that another includes isn't a zone of its own unless `--origin` names it. If only skipped zones include it, it's a zone just if it leads to an SOA record. A relative `$INCLUDE` path starts at the folder, or else beside the including file.
- If an edit of an included file would be wrong for another zone that includes it, as with a shared SOA record, the run is refused.
- Where servers differ, over TTLs in a zone with no `$TTL` and owners around an `$INCLUDE`, files are read as BIND reads them.
- Backups are the files that end in `~`, `,v`, `.bak`, `.old`, `.orig`, `.save`, `.dpkg-old`, `.dpkg-dist`, `.rpmsave` or `.signed`. A copy with any other name is edited as a zone.
- A zone that's skipped counts as kept elsewhere. So a wider reverse zone gets its new records, unless it delegates them.
- Any skipped file that has an `$INCLUDE` line counts as a zone, whatever else is in it, unless it's hidden or a backup. Its includes are followed through every kind of file, hidden ones and backups too.
- A skipped file, subfolder or link that can't be opened gets a note only if an included file changes.
- A zone that's read can't include a skipped file, and `--origin` can't name one.
- Symbolic links aren't followed, and each one that isn't skipped gets a note. A changed file is replaced, so its other hard links keep the old text.
- A zone that has signatures, or a `.signed` file beside it, is edited with a note, and isn't signed again. A dynamic zone has to be frozen first.
- An interrupted run leaves `.readdress` in the folder. The next run finishes it first, and stops there if it has the same moves. A file that was edited meanwhile is left for the user to merge. One that was put back as it was before the move stops the run, until the user puts back the rest and removes `.readdress`.
