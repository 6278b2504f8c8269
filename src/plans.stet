// Turns the moves into new contents for the zone files. Nothing here touches the disk.
import time { Date }
import ./catalog { Layout }
import ./moves { Moves }
import ./patches { Patches }
import ./pointers { IfBlocked, Transfers }
import ./records { Record }
import ./rewrite
import ./serials
import ./zones { Files, Zone }

pub data Request {
  moves: Moves,
  today: Date,
  layout: Layout = Layout {},
  if_blocked: IfBlocked = :refuse,
}

// `changed` has the files that are to be saved, `report` a line for each change in them, and
// `notes` what a person should look at.
pub data Plan { changed: Files, report: List<Text>, notes: List<Text> }

pub fn make(files: Files, request: Request) -> Plan {
  before = catalog.load(files, request.layout)
  outcome = pointers.plan(before, request.moves, request.if_blocked)

  var all_patches = Patches(), report = List<Text>()
  for number, zone in before {
    transfers = outcome.by_zone[number]

    // Moves can cancel out, as when a host's two addresses are swapped.
    if wanted_records(zone, request.moves, transfers) == zone.records() { continue }

    serial = serials.next(zone.serial, request.today)
    rewrite.patch_zone(edit all_patches, files, zone, request.moves, transfers, serial)
    report.append(describe(zone, request.moves, transfers, serial))
  }

  Plan { changed: all_patches.apply(files), report, notes: outcome.notes }
}

fn wanted_records(zone: Zone, moves: Moves, transfers: Transfers) -> Set<Record> {
  var wanted = Set.of(transfers.arrivals.map(arrival => arrival.record))
  for number, line in zone.lines {
    if not transfers.removed.has(number) { wanted.add(readdressed(line.record, moves)) }
  }

  wanted
}

fn readdressed(record: Record, moves: Moves) -> Record {
  :address(address) = record.content else return record
  Record { ..record, content: :address(moves.destination(address)) }
}

fn describe(zone: Zone, moves: Moves, transfers: Transfers, serial: u32) -> List<Text> {
  var report: List<Text> = ["{zone.file}: {zone.apex} serial {zone.serial} -> {serial}"]
  for number, line in zone.lines {
    match line.record.content {
      :address(from) if moves.is_moving(from) => {
        report.push("{line.place()}: {line.record.owner} {from} -> {moves.destination(from)}")
      }
      :pointer(host) if transfers.removed.has(number) => {
        report.push("{line.place()}: removed {line.record.owner} PTR {host}")
      }
      else => {}
    }
  }

  for arrival in transfers.arrivals {
    if arrival.record.content is :pointer(host) {
      report.push("{zone.file}: added {arrival.record.owner} PTR {host}")
    }
  }

  report
}
