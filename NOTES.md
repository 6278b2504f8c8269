# Notes

## Open questions
- **What should happen when a reverse record can't be moved,** because an unrelated host has the new address's record, or no zone here answers for it? For now the whole run is refused, since half a move is worse than none.
- **Is a serial that wraps around "higher"?** Nothing fits above 4294967295, so the next one is 1, which other servers take for newer (RFC 1982).

## Rules that must always hold
1. A zone's serial rises exactly once if its records changed, and otherwise stays put.
2. Removing or adding a line never changes the owner, or the TTL, that another line inherits.
3. A reverse record belonging to an unrelated host is never overwritten or removed.
4. Every address record of a moved host gets the new address, and its reverse record ends up in the most specific reverse zone.
5. Everything else in a file stays as it was written, and no comment is lost.
6. A move is never left half made: a refused run changes nothing, and an interrupted one is finished by the next.
