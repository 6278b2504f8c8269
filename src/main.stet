// readdress FOLDER OLD=NEW...
//
// Reads the command line and the folder, has src/plans.stet work out the changes, and saves them.
import cli
import diff
import io
import printf
import system
import time
import ./config { Source }
import ./contents
import ./folders { LeftOut }
import ./includes { Search }
import ./journal { Journal, Unfinished }
import ./layouts { Layout, Origins }
import ./listing { Unopened }
import ./moves { BadMove, Moves }
import ./names
import ./plans { Plan, Request }
import ./zones { Files, Refusal, refusal }

// All that's saved is the plan for the files that were read and the moves that were asked for.
claim before journal.begin(_, _, originals, saved) {
  (last contents.read(_, layout, _) returned read
    and identical(read.files, originals)
    and any read_request(_) returned request {
      any read_layout(_, _, given) returned chosen {
        identical(given, request.layout)
          and identical(chosen, layout)
          and plans.make(originals, Request { ..request, layout }, read.skipped) returned saved
      }
    })
}

// Only `readdress` changes the folder, and a dry run never calls it.
claim never uses files except [files.read, io.Folder.lock, readdress]

claim before readdress(_, _, _) {
  any cli.read<Options>(_, _, _, _, _) returned options { not options.dry_run }
}

// It only does so through the journal.
claim never uses files except [
  files.read,
  io.Folder.open_to_edit,
  io.Folder.lock,
  journal.begin,
  journal.finish,
  journal.discard,
]

// Moves hosts to new addresses in a folder of DNS zone files, with their reverse records.
data Options {
  folder: cli.File,
  pairs: List<Text>,
  moves_file: cli.File?,  // read moves from FILE, which has OLD NEW on each line
  config: cli.File?,      // take the zones from the name server's list, such as named.conf
  dry_run: Bool,          // show the changes as a diff, and save nothing
  drop_blocked: Bool,     // remove a reverse record that can't be moved, and go on
  origins: List<Text>,    // name the zone in a file that doesn't say, as FILE=ZONE
  // the server's path to FOLDER, for full paths in the list or in $INCLUDE lines
  server_folder: Text?,
  left_out: List<Text>,  // leave out a file or a subfolder
  ttl: Text?,            // give the records at the old addresses this TTL, such as 300 or 5m
}

Options is cli.Cli {
  folder as "FOLDER",
  pairs as "MOVE",
  moves_file as "-m --moves FILE",
  config as "--config FILE",
  dry_run as "-n --dry-run",
  origins as "--origin FILE=ZONE",
  server_folder as "--server-folder PATH",
  left_out as "--skip NAME",
  ttl as "--ttl TTL"
}

data BadOption { message: Text }
data LostOutput {}

fn read_request(options: Options) -> Request {
  // The moves have a TTL just if --ttl gives one, and it's that one.
  claim if succeeds {
    if options.ttl is some(written) {
      result.moves.ttl is some(ttl) and ttl.written == written and ttl.is_as_written()
    } else {
      result.moves.ttl is none
    }
  }

  var wanted = Moves()
  for pair in options.pairs { wanted.add(pair) }
  if options.moves_file is some(file) { wanted.add_lines(file.text(), io.read_text(file.path())) }
  if wanted.new_by_old.is_empty() {
    fail BadOption { message: "give at least one move, as OLD=NEW" }
  }

  if options.ttl is some(written) { wanted.set_ttl(written) }
  if options.config is not none and not options.origins.is_empty() {
    fail BadOption { message: "--origin can't be given with --config, whose list names the zones" }
  }

  layout = Layout {
    naming: :by_contents(read_origins(options.origins)),
    search: Search { server_folder: options.server_folder },
    left_out: LeftOut { paths: options.left_out.map(path => includes.tidied(path)) },
  }

  Request {
    moves: wanted,
    today: time.date(Clock.now()),
    layout,
    if_blocked: if options.drop_blocked { :drop } else { :refuse },
  }
}

fn read_origins(given: [Text]) -> Origins {
  var origins: Origins = Map()
  for written in given {
    (path, zone) = written.cut_last('=')
    file = includes.tidied(path)
    origin = names.parse_full(zone else "")
      else fail BadOption { message: "expected --origin FILE=ZONE, but got {written}" }
    if origins.get(file) is some(other) and other != origin {
      fail BadOption { message: "--origin names two zones for {file}" }
    }

    origins[file] = origin
  }

  origins
}

fn make_plan(folder: io.Folder, options: Options, request: Request) -> (Files, Plan) {
  layout = read_layout(folder, options, request.layout)
  check_left_out(folder, layout.left_out)
  found = contents.read(folder, layout, text => note(text))
  plan = plans.make(found.files, Request { ..request, layout }, found.skipped)
  for text in plan.notes { note(text) }
  for text in contents.other_notes(folder, layout, found.files, request.moves) { note(text) }
  (take found.files, plan)
}

// Returns what the server's list says, or if there's none, what the command line has `given`.
fn read_layout(folder: io.Folder, options: Options, given: Layout) -> Layout {
  claim if succeeds {
    if options.config is none { identical(result, given) } else { result.naming is :by_list(_) }
  }

  file = options.config else return given
  list = Source { name: file.text(), bytes: io.read(file.path()) }
  listing.read(folder, list, given, text => note(text))
}

fn check_left_out(folder: io.Folder, left_out: LeftOut) {
  if left_out.paths.first_where(path => path is "" | "/" or not folder.exists(path)) is some(path) {
    fail BadOption { message: "--skip names {path}, which isn't in the folder" }
  }
}

fn preview(options: Options, request: Request) {
  claim never uses files except [files.read, io.Folder.lock]

  folder = io.Folder.open_to_read(options.folder.path())
  _lock = folder.lock(shared: true)
  if journal.find(folder) is not none {
    fail refusal("an earlier run was interrupted. Run it again without --dry-run")
  }

  (files, plan) = make_plan(folder, options, request)

  var output = summary(plan.report, plan.changed.size, "would change")
  for file, bytes in plan.changed {
    output.extend(concat(["--- {file}\n+++ {file}\n", diff.unified(files[file], bytes, 2)]))
  }

  print(output)
}

// Sets `has_finished_earlier` once an interrupted run's moves are made, even if it then fails.
fn readdress(options: Options, request: Request, edit has_finished_earlier: Bool) {
  // A move is only reported, and its journal given up, once it has been finished.
  claim before report(_, finished) {
    last journal.finish(_, begun) returned _ and identical(begun, finished)
  }

  folder = io.Folder.open_to_edit(options.folder.path())
  _lock = folder.lock()
  earlier = finish_earlier(folder)
  has_finished_earlier = earlier is not none

  // To make the same moves again would undo a swap.
  rerun = earlier?.rerun(request.moves) else :new_work
  if earlier is some(finished) and rerun is :repeat { return report(folder, finished) }

  for line in earlier?.report else [] { say("that run: {line}") }
  journal.discard(folder)
  if rerun is :same_moves_other_ttl {
    fail refusal(
      "that run has made these moves, without this TTL. To set it, give each move as NEW=NEW"
    )
  }

  make_moves(folder, options, request)
}

// Finishes any run that was interrupted, and returns its journal.
fn finish_earlier(folder: io.Folder) -> Journal? {
  interrupted = try journal.find(folder)
  say("finishing a run that was interrupted")
  journal.finish(folder, interrupted)
  interrupted
}

fn make_moves(folder: io.Folder, options: Options, request: Request) {
  (files, plan) = make_plan(folder, options, request)
  if plan.changed.is_empty() { return print(summary([], 0, "changed")) }

  begun = journal.begin(folder, request.moves, files, plan)
  journal.finish(folder, begun)
  report(folder, begun)
}

// The journal goes last, so it's always safe to repeat a run that was killed before its report.
fn report(folder: io.Folder, finished: Journal) {
  claim before journal.discard(_) { io.write_stdout returned _ or say called }

  lost: LostOutput? = {
    print(summary(finished.report, finished.targets.size, "changed"))
    none
  } catch e {
    e
  }

  journal.discard(folder) catch e { note("the move is made, but {e.unquoted()}") }
  if lost is some(failure) { fail failure }
}

fn summary(lines: [Text], file_count: Int, verb: Str) -> List<u8> {
  var text = ""
  for line in lines { text.add("{printf.replace_control_chars(line)}\n") }
  text.add("{file_count.with_noun("file", "files")} {verb}\n")
  text.into_bytes()
}

fn print(output: [u8]) {
  io.write_stdout(output) catch e {
    say("the work is done, but its report was lost: {e.unquoted()}")
    fail LostOutput {}
  }
}

fn say(message: Str) { Log.line("readdress: {system.unquoted_line(message)}") }

fn note(text: Str) { say("note: {text}") }

fn stop(exit_code: u8, messages: [Text]) -> u8 {
  for message in messages { say(message) }
  exit_code
}

// Whoever takes a failure to mean that nothing was done may run it again, and so undo a swap.
table last_line(exit_code: u8, has_finished_earlier: Bool) -> Str? {
  1      | false => "nothing was changed"
  _      | false => none
  1 or 2 | true  => "the earlier moves are made, and nothing else was changed"
  3      | true  => "the earlier moves are made, and only this run's are left to finish"
  _      | true  => "the earlier moves are made"
}

fn main() -> u8 {
  options = cli.read<Options>("readdress", reject_repeats: true) catch e { return cli.report(e) }
  var has_finished_earlier = false
  {
    request = read_request(options)
    if options.dry_run {
      preview(options, request)
    } else {
      readdress(options, request, edit has_finished_earlier)
    }
  } catch failure {
    exit_code = match failure {
      Refusal(e) => stop(1, e.reasons)
      BadMove(e) => stop(2, [e.message])
      BadOption(e) => stop(2, [e.message])
      Unopened(e) => stop(2, [e.message])
      io.Error(e) => stop(2, ["{e.unquoted()}"])
      Unfinished(e) => stop(3, [e.reason, "the move isn't finished. Run the command again"])
      LostOutput(_) => 4
    }

    if last_line(exit_code, has_finished_earlier) is some(line) { say(line) }
    return exit_code
  }

  0
}
