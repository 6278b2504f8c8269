# Notes

## Rules that must always hold
1. A zone's serial rises exactly once if its records changed, and otherwise stays put. That goes for a skipped zone too, so nothing that it includes may change. It holds however many zones or views share a file. The only exceptions are a symbolic link, and a skipped file that can't be opened or is listed outside the folder, which get notes.
2. Removing or adding a line, or setting its TTL, never changes the owner, or the TTL, that another line inherits.
3. A reverse record belonging to an unrelated host is never overwritten or removed, and no new one is put beside it.
4. Every address record of a moved host gets the new address, and its reverse record ends up in the most specific reverse zone.
5. Everything else in a file stays as it was written, and no comment is lost.
6. A move is never left half made: a refused run changes nothing, and an interrupted one is finished by the next, which stops and says so if a file or a draft has changed meanwhile.
7. Putting quotes around a name never changes which records move, or whether a run is refused.
8. With `--config`, only files of the listed primary zones change, and each zone is read under its listed name.
9. After a run with `--ttl`, every address record that was at an OLD address has that TTL.
10. Without `--ttl`, no record's TTL changes.
11. With `--config`, no view gains a reverse record that it had no copy of.
12. A file is only ever replaced by the text that was checked for it. The one exception is a move that an older version left unfinished, whose journal doesn't say what was checked. It's still finished, with its drafts taken on trust.
13. Spare slashes and `.` parts never change which file a path means. That goes for `$INCLUDE` lines, the list, `--server-folder`, `--skip` and `--origin`.

## Other rules
- A serial that looks like YYYYMMDDnn jumps to today's date in UTC if that's higher. Any other goes up by one, and the one after 4294967295 is 1, which other servers take for newer (RFC 1982).
- A zone whose records come out the same, as when one host's two addresses are swapped, isn't touched.
- A blocked reverse record refuses the whole run, unless `--drop-blocked` is given. A placeholder such as pool-7.isp.example counts as an unrelated host.
- A move is within IPv4 or within IPv6. Several old addresses may move to one new one, and then the reverse record that's met first blocks those of unrelated hosts.
- An address record is edited even if its host already has the new address, which leaves a duplicate that servers ignore.
- A host that had no reverse record doesn't get one. A reverse record at an old address that names anyone else stays, with a note.
- A reverse record whose host has no address record here stays, with a note. That includes one that names a CNAME of the host, or a name that only a wildcard covers.
- A moved host's reverse record stays, with a note, if none of its addresses is known to lead there.
- DNAME records aren't followed. A reverse record behind one stays with a note, and a new address behind one is blocked.
- An address record outside its file's zone is edited and takes its reverse record along. A moved host's reverse record moves even from a zone that a more specific one hides.
- A reverse record stays where it is, and is copied, if its host will still have that address.
- A moved reverse record keeps its TTL and the comment on its line. If it has copies in several zones, all are removed, and the one that a lookup finds is moved. Comments on other lines stay where they are, and so does the comment of a record that's dropped or was already at its new address.
- A new reverse record goes in the zone's own file, after the nearest lower name, or at its end if no record is written out there.
- A reverse record goes where a lookup would find it. So if the /24 is in the folder, a classless zone is used only where every view of the /24 has a CNAME record that leads to it.
- Two files may hold views of one zone, and both are edited. A reverse record that would have to go into one of them is blocked.
- Any zone that can't be read stops the run. So does an unknown record type, unless it's written as TYPEnnn, and so does a file that has both a zone's text and NUL bytes, such as UTF-16 or a tar archive.
- A name that's wholly in double quotes is the same name as without them, wherever a zone file has one. Any other quote, such as an escaped one, is part of the name. A line that stays keeps its quotes, and reports, notes and new reverse records spell the name without them.
- The limit on `$GENERATE` is for each line, and a folder's lines have none between them.
- A record that comes from `$GENERATE` is never edited. If it would have to be, the run is refused.
- An included file whose first line inherits its owner gets that owner written in, if the move changes the line above the `$INCLUDE`.
- A name that the SOA line gives is the origin from the top of the zone's own file, as it is for a server.
- A name that's guessed from a file's has to be confirmed with `--origin` if it looks wrong. That's when it looks like a reverse zone's and no address leads to it, as with `pri.2.0.192.in-addr.arpa`, or when an old address's reverse record suggests another, as www.acme.org does for the www in `acme.org.txt`. The second also goes for an included file that has the SOA record.
- Without `--config`, a file that another includes isn't a zone of its own unless `--origin` names it. If only skipped zones include it, it's a zone just if it leads to an SOA record. A relative `$INCLUDE` path starts at the folder, or else beside the including file.
- If an edit of an included file would be wrong for another zone that includes it, as with a shared SOA record, the run is refused.
- Where servers differ, over TTLs in a zone with no `$TTL` and owners around an `$INCLUDE`, files are read as BIND reads them.
- Backups are the files that end in `~`, `,v`, `.bak`, `.old`, `.orig`, `.save`, `.dpkg-old`, `.dpkg-dist`, `.rpmsave` or `.signed`. Without `--config`, a copy with any other name is edited as a zone.
- Without `--config`, a zone that's skipped counts as kept elsewhere. So a wider reverse zone gets its new records, unless it delegates them.
- Without `--config`, any skipped file that has an `$INCLUDE` line counts as a zone, whatever else is in it, unless it's hidden or a backup. Its includes are followed through every kind of file, hidden ones and backups too.
- A skipped zone's `$INCLUDE` path can't be followed if it leads to no file here, and either has `../` in it or is a full path with no `--server-folder`. The run is refused if such a path ends in the whole name, within the folder, of a changing file or of one that includes it, directly or through others. Those may be files of any kind, and their paths that can't be followed count in the same way. A full path outside `--server-folder` is another file.
- A skipped file, subfolder or link that can't be opened gets a note only if an included file changes, unless the list names it. So does a file that a skipped zone includes, or may include.
- A zone that's read can't include a skipped file, and `--origin` can't name one.
- Symbolic links aren't followed, and each one that isn't skipped gets a note. A changed file is replaced, so its other hard links keep the old text.
- A zone that has signatures, or a `.signed` file beside it, is edited with a note, and isn't signed again. A dynamic zone has to be frozen first.
- An interrupted run leaves `.readdress` in the folder. The next run finishes it first, and stops there if it has the same moves, and either the same TTL or no `--ttl`. A file that was edited meanwhile is left for the user to merge. One that was put back as it was before the move stops the run, until the user puts back the rest and removes `.readdress`.
- A draft that isn't the checked text refuses the run, whatever its moves, unless its file already has that text. Then it may be an edit that was made by hand at the last moment, so it's left for the user to merge.

### With `--ttl`
- After an interrupted run that had the same moves, but another TTL or none, a run finishes that one and is then refused, unless every move is from an address to itself.
- A TTL that takes the place of a line's own leaves the spaces around it as they were. One that's already right keeps its spelling.
- The TTL is written on every line whose TTL changes, even if that line could now inherit it from the one above.
- In a zone with no `$TTL`, the line after a changed one gets its old TTL written in, in seconds, if it would otherwise inherit the new one. If that's wrong for another zone that has the line, the run is refused.
- A line that several zones share gets the TTL if any of them needs it. A zone where it already had that TTL keeps its serial, unless something else in it changes.
- The note on two TTLs is given once for each host and type in a zone, if one of those records was at an OLD address, even one that already had the TTL.

### With `--config`
- The list's keywords and classes are read in any case, with or without quotes. A zone that gives no class has its view's.
- It counts as broken syntax if a `;` is missing before a statement that matters here, if `type`, `file`, `in-view` or `directory` is given twice, or if an included file isn't made of whole statements.
- A zone is listed twice if one view has its name twice, whatever the types. As in BIND, a `hint` or a `redirect` zone may stand beside another kind. The top of the list counts as a view.
- A zone with `in-view` and no `type` is whatever the other view has under that name, even by another `in-view`. If that view has no such zone, it's passed over.
- A view has a copy of a reverse record if any of its zones that are read names that host at that old address, even where no lookup finds it. A record that's already at the new address isn't added, so no view gains it. Where one host's addresses merge, each address's record is judged as it's met.
- A view has a primary zone for the new address if its own lookup of that address ends in one, even a skipped one. It has none if the lookup is delegated or ends in a secondary, and then it loses its copy. It isn't left without a record that its own zone already has at the new address.
- A relative `directory` starts at the folder. A path that leaves the folder and comes back is followed if `--server-folder` shows that it does. Without `--config`, only a full path is.
- A listed file, and what it includes, is read even if it's hidden or has a backup's name. A link counts as a file that can't be opened.
- A zone whose SOA record isn't at its listed name stops the run.
- Zones that share a file are reported in the order of their names as they're printed, so a.org comes before b.com.
- A file is shared if it's part of two listed zones that are read, even by `$INCLUDE`. A new reverse record is blocked if its zone's own file is shared, but one that's already there will do. A zone that only shares its SOA record isn't blocked, so the run is refused unless the others change too.
- A skipped or secondary zone blocks a new reverse record whichever view it's in, and also if it hides a CNAME record on the way. One with the same name as the zone that's edited doesn't block it, unless it's a skipped one whose view would be left without the record.
- A zone of `type mirror`, `stub`, `static-stub` or `forward` blocks nothing.
- A part of the list that can be read is read in spite of `--skip`, with a note. Its zones are edited unless their own files are skipped.
- `--skip` takes a path as the list writes it, or a name in the folder. If a name could be either, and the listed file can be read, it means the one in the folder. To skip a listed `X.signed` is to skip X. A skipped subfolder also excuses a listed file in it that's missing or can't be opened.
- If every primary zone is skipped, the run is refused.
- A zone that's listed as `X.signed` gets the note on signing, even if that file isn't there.
- A file or a subfolder that no zone reaches and that can't be opened gets a note.
