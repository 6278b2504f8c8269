# Notes

## Rules that must always hold
README.md's known limits say where the program falls short of these.

1. A zone's serial rises exactly once if its records changed, and otherwise stays put. That goes for a skipped zone too, so nothing that it includes may change. It holds however many zones or views share a file. The only exceptions are a symbolic link, and a skipped file that can't be opened or is listed outside the folder, which get notes.
2. Removing or adding a line, or setting its TTL, never changes the owner, or the TTL, that another line inherits.
3. A reverse record belonging to an unrelated host is never overwritten or removed, and no new one is put beside it.
4. Every address record of a moved host gets the new address, and its reverse record ends up in the most specific reverse zone.
5. Everything else in a file stays as it was written, and no comment is lost.
6. A move is never left half made: a refused run changes nothing, and an interrupted one is finished by the next, which stops and says so if a file or a draft has changed meanwhile.
7. A file is only ever replaced by the text that was checked for it. The one exception is a move that an older version left unfinished, whose journal doesn't say what was checked. It's still finished, with its drafts taken on trust.
8. After a run with `--ttl`, every address record that was at an OLD address has that TTL. No other record's TTL ever changes.
9. With `--config`, only files of the listed primary zones change, and each zone is read under its listed name.
10. With `--config`, no view gains a reverse record that it had no copy of.
11. Putting quotes around a name never changes which records move, or whether a run is refused.
12. Spare slashes and `.` parts never change which file a path means. That goes for `$INCLUDE` lines, the list, `--server-folder`, `--skip` and `--origin`.

## Other rules

### Moves and serials
- A move is within IPv4 or within IPv6. Several old addresses may move to one new one, and then the reverse record that's met first blocks those of unrelated hosts.
- Only `--origin` and `--skip` can be repeated, and a file has one `--origin`.
- A serial that looks like YYYYMMDDnn jumps to today's date in UTC if that's higher. Any other goes up by one, and the one after 4294967295 is 1, which other servers take for newer (RFC 1982).
- A zone whose records come out the same, as when one host's two addresses are swapped, isn't touched.
- An address record is edited even if it's outside its file's zone, or if its host already has the new address, which leaves a duplicate that servers ignore.
- A file that several zones share is edited once. If an edit would be wrong for one of them, as with a shared SOA record, the run is refused.
- An included file whose first line inherits its owner gets that owner written in, if the move changes the line above the `$INCLUDE`.
- A record that comes from `$GENERATE` is never edited. If it would have to be, the run is refused.
- A zone that has signatures, or a `.signed` file beside it, is edited with a note, and isn't signed again.
- Any other record, or any file that's no zone or backup, gets a note if it mentions an old address. So does an old address that no host has.

### Reverse records
- A host that had no reverse record doesn't get one. A placeholder such as pool-7.isp.example counts as an unrelated host.
- A reverse record at an old address stays, with a note, if it names no host that has an address record there. That includes one that names a CNAME of the host, or a name that only a wildcard covers.
- A moved host's reverse record stays, with a note, if none of its addresses is known to lead there. DNAME records aren't followed, so that goes for a record behind one, and a new address behind one is blocked.
- A reverse record stays where it is, and is copied, if its host will still have that address.
- A moved reverse record keeps its TTL and the comment on its line. If it has copies in several zones, all are removed, even from a zone that a more specific one hides, and the one that a lookup finds is moved. Comments on other lines stay where they are, and so does the comment of a record that's dropped or was already at its new address.
- A new reverse record goes where a lookup would find it. So if the /24 is in the folder, a classless zone is used only where each file of the /24 has a CNAME record that leads to it.
- It's written in the zone's own file, after the nearest lower name, or at its end if no record is written out there.
- Two files may hold the same zone, as for two views, and both are edited. A reverse record that would have to go into one of them is blocked. Without `--config` views aren't known, so a record may leave one view's file for another's.

### Reading the zones
- Any zone that can't be read stops the run. So does an unknown record type, unless it's written as TYPEnnn, and so does a file that has both a zone's text and NUL bytes, such as UTF-16 or a tar archive.
- So does a `$GENERATE` line that stands for more than 1,000,000 records, counting by its step. Those records are held in memory, about 1 GB for the longest line.
- Where servers differ, over TTLs in a zone with no `$TTL` and owners around an `$INCLUDE`, files are read as BIND reads them.
- A name that's wholly in double quotes is the same name as without them, wherever a zone file has one. Any other quote, such as an escaped one, is part of the name. Reports, notes and new reverse records spell the name without the quotes.
- Symbolic links aren't followed, and each one that isn't skipped gets a note. A changed file is replaced, so its other hard links keep the old text.

### Finding the zones without `--config`
- Backups are the files that end in `~`, `,v`, `.bak`, `.old`, `.orig`, `.save`, `.dpkg-old`, `.dpkg-dist`, `.rpmsave` or `.signed`.
- A file that another includes isn't a zone of its own unless `--origin` names it. If only skipped zones include it, it's a zone just if it leads to an SOA record.
- A relative `$INCLUDE` path starts at the folder, or else beside the including file. A full path that leaves `--server-folder` and comes back is followed.
- A zone's name comes from `--origin`, or from its SOA line and any `$ORIGIN` above that, even in an included file, or else from a file name such as `example.com.zone` or `db.example.com`. A name that the SOA line gives is the origin from the top of the zone's own file, so it counts for the hosts above that line too.
- A name that's guessed from a file's has to be confirmed with `--origin` if it looks wrong. That's when it looks like a reverse zone's and no address leads to it, as with `pri.2.0.192.in-addr.arpa`, or when an old address's reverse record suggests another, as www.acme.org does for the www in `acme.org.txt`. The second also goes for an included file that has the SOA record.

### With `--skip`
- A zone that's read can't include a skipped file, and `--origin` can't name one.
- Without `--config`, any skipped file that has an `$INCLUDE` line counts as a skipped zone, unless it's hidden or a backup. It counts as kept elsewhere, so a wider reverse zone gets its new records, unless it delegates them. With `--config`, the skipped zones are the listed ones whose files are skipped.
- A skipped zone's includes are followed through any number of files of any kind, hidden ones and backups too. A path can't be followed if it leads to no file here, and either has `../` in it or is a full path with no `--server-folder`. Such a path counts as leading to each file whose whole name, within the folder, it ends in, so the run is refused if one of those changes or leads to one that does. Any other path that leads to no file here is passed over, as is a full path outside `--server-folder`.
- A skipped file, subfolder or link that can't be opened gets a note only if an included file changes, unless the list names it. So does a file that a skipped zone includes, or may include.

### After an interrupted run
- The next run finishes it, and stops there if it has the same moves, and either the same TTL or no `--ttl`. With the same moves and another TTL it's then refused, unless every move is from an address to itself. A dry run is refused.
- A file that was edited meanwhile is left for the user to merge. One that was put back as it was before the move stops the run, until the user puts back the rest and removes `.readdress`.
- A draft that isn't the checked text refuses the run, whatever its moves, and is named. The user can put back a whole copy, or make the moves in its file by hand and remove it. If its file already has the checked text, the draft may hold an edit that was made by hand at the last moment, so it's left for the user to merge, with exit 3.

### With `--ttl`
- The TTL is spelled as in a zone file, from 0 to 2147483647 seconds, and is written as given. The report shows each change in seconds.
- It's written on every line whose TTL changes, even if that line could now inherit it from the one above. Where it takes the place of a line's own, the spaces around it stay. A TTL that's already right keeps its spelling.
- In a zone with no `$TTL`, the line after a changed one gets its old TTL written in, in seconds, if it would otherwise inherit the new one.
- A line that several zones share gets the TTL if any of them needs it. A zone where it already had that TTL keeps its serial, unless something else in it changes.
- A host that's left with two TTLs among its A records in one zone, or among its AAAA records, gets one note, if one of those records was at an OLD address, even one that already had the TTL.

### With `--config`
- **The zones** are those of `type primary` or `master`, at the top of the list or in a `view`, and the top counts as a view. The list may lie outside the folder, and its `include` statements are followed. Its keywords and classes are read in any case, with or without quotes. A zone that gives no class has its view's.
- A zone with `in-view` and no `type` is whatever the other view has under that name, even by another `in-view`, and is in both views. If that view has no such zone, it's passed over.
- A listed `X.signed` stands for X, which gets the note on signing even if `X.signed` isn't there.
- A listed file, and what it includes, is read even if it's hidden or has a backup's name. No other file can stop the run, though it gets a note if it mentions an old address or can't be opened.
- **A relative path** in `file`, `include` or `$INCLUDE` starts at the `directory` in `options`, or else at the folder, where a relative `directory` starts too. An `include` only uses a `directory` that comes before it. A path that leaves the folder and comes back is followed if `--server-folder` shows that it does.
- **The run is refused,** with the list's file and line, for broken syntax, a loop of includes, a primary zone with no `file`, or an `include` or a primary zone's file that's missing or outside the folder. One that can't be opened, such as a link, is exit 2. It's also refused if the list has no primary zone that isn't skipped, or if a zone's SOA record isn't at its listed name.
- It counts as broken syntax if a `;` is missing before a statement that matters here, if `type`, `file`, `in-view` or `directory` is given twice, or if an included file isn't made of whole statements.
- It's refused too if one view has a zone's name twice, whatever the types. As in BIND, a `hint` or a `redirect` zone may stand beside another kind.
- **`--skip`** takes a path as the list writes it, or a name in the folder. If a name could be either, and the listed file can be read, it means the one in the folder. To skip a listed `X.signed` is to skip X. A skipped subfolder also excuses a listed file in it that's missing or can't be opened.
- A part of the list that can be read is read in spite of `--skip`, with a note. Its zones are edited unless their own files are skipped.
- **A file is shared** if it's part of two listed zones that are read, even by `$INCLUDE`. Those are reported in the order of their names as they're printed, so a.org comes before b.com. A new reverse record is blocked if its zone's own file is shared, but one that's already there will do. A zone that only shares its SOA record isn't blocked, so the run is refused unless the others change too.
- **A skipped or secondary zone,** in whichever view, blocks a new reverse record if it's more specific than the zone that the record would go in, or if it hides a CNAME record on the way. A `mirror`, `stub`, `static-stub` or `forward` zone doesn't.
- **A view has a copy** of a reverse record if any of its zones that are read names that host at that old address, even where no lookup finds it. The record is blocked if it would be added to a view that had no copy. It's also blocked if a view that had one would be left without it, though its own lookup of the new address ends in a primary zone, even a skipped one. A view whose lookup is delegated, or ends in a secondary, just loses its copy. No view gains or loses a record that its zone already has at the new address. Where one host's addresses merge, each address's record is judged as it's met.
