// Turns the moves into new contents for the zone files. Nothing here touches the disk.
import time { Date }
import ./catalog { Layout }
import ./moves { Moves }
import ./patches { Patches, Wording }
import ./records { Record }
import ./serials
import ./zones { Files, Line }

pub data Request { moves: Moves, today: Date, layout: Layout = Layout {} }

// `changed` has the files that are to be saved, and `report` a line for each change in them.
pub data Plan { changed: Files, report: List<Text> }

pub fn make(files: Files, request: Request) -> Plan {
  var all_patches = Patches(), report = List<Text>()
  for zone in catalog.load(files, request.layout) {
    wanted = Set.of(zone.lines.map(line => readdressed(line.record, request.moves)))

    // Moves can cancel out, as when a host's two addresses are swapped.
    if wanted == zone.records() { continue }

    serial = serials.next(zone.serial, request.today)
    report.push("{zone.file}: {zone.apex} serial {zone.serial} -> {serial}")
    for line in zone.lines {
      value = new_value(line, request.moves, serial) else continue
      all_patches.replace(line, patches.reworded(files, line, Wording { value }))
      if line.record.content is :address(from) {
        report.push("{line.place()}: {line.record.owner} {from} -> {value}")
      }
    }
  }

  Plan { changed: all_patches.apply(files), report }
}

fn readdressed(record: Record, moves: Moves) -> Record {
  :address(address) = record.content else return record
  Record { ..record, content: :address(moves.destination(address)) }
}

fn new_value(line: Line, moves: Moves, serial: u32) -> Text? {
  match line.record.content {
    :address(address) if moves.is_moving(address) => "{moves.destination(address)}"
    :authority(_) => "{serial}"
    else => none
  }
}
