// The defectmap command. Only this module touches files and streams.
import cli
import io
import system
import ./areas { Area }
import ./bar { MinSample }
import ./c_module { CModule, RawMap }
import ./compare/before_after
import ./compare/compare_report
import ./drawing
import ./findings
import ./grid { Inspection, Pose }
import ./packed
import ./report
import ./sheet
import ./survey { Survey }
import ./verify

// Traces recurring flaws on molded parts to a mold cavity or a material batch.
type Command =
  | report(maps: Files, ReportOptions)  // say what each recurring flaw follows
  | compare(before: cli.FileOrDash, after: cli.FileOrDash, CompareOptions)  // check a repair
  | pack(sheet: cli.FileOrDash, PackOptions)  // pack maps that are typed as text
  | show(maps: Files, ShowOptions)  // print packed maps as text
  | verify(maps: Files)  // check that the new reader and the C reader agree on every cell

type Files = List<cli.FileOrDash> where it.size > 0

data ReportOptions {
  min_sample: MinSample,  // blame no cavity or batch on fewer parts than this
  all: Bool,              // draw every cavity and batch, however many there are
  ignore: List<Area>,     // leave out the marks in this area of the upright part, such as 3-4,1
}

data CompareOptions {
  min_sample: MinSample,  // call nothing better or worse on fewer parts than this
  ignore: List<Area>,     // leave out the marks in this area of the upright part, such as 3-4,1
}

data PackOptions {
  out: cli.File,  // the file of packed maps to write
}

data ShowOptions {
  upright: Bool,  // undo each part's turns and mirroring
}

Command is cli.Cli

ReportOptions is cli.Cli {
  min_sample as "-n --min-sample N", ignore as "--ignore COLUMNS,ROWS"
}

CompareOptions is cli.Cli {
  min_sample as "-n --min-sample N", ignore as "--ignore COLUMNS,ROWS"
}

ShowOptions is cli.Cli
PackOptions is cli.Cli { out as "-o --out FILE" }

// The input is wrong, and the message says where and how.
type BadInput { message: Text }

fn bad_line(file: cli.FileOrDash, line: Int, reason: Str) -> BadInput {
  BadInput { message: "{file.text()}: line {line}: {reason}" }
}

fn each_entry(file: cli.FileOrDash, visit: fn(sheet.Entry) fails BadInput | io.Error) {
  var parser = sheet.Parser.new()
  {
    io.reader_or_stdin(file.path()).each_line(line => {
      if parser.add_line(line) is some(entry) { visit(entry) }
    })

    if parser.finish() is some(entry) { visit(entry) }
  } catch sheet.Error(e) {
    fail bad_line(file, e.line, e.problem.message)
  }
}

fn pack(file: cli.FileOrDash, out: Path) {
  // However the sheet arrives, nothing is written until the output is known to be another file.
  claim before io.save_or_print(_, _) { io.is_same_file(second: out) returned false }

  if io.is_same_file(file.path() else "/dev/stdin", out) {
    fail BadInput { message: "{file.text()}: --out would overwrite the sheet" }
  }

  io.save_or_print(out, add => {
    var is_empty = true
    each_entry(file, entry => {
      bytes = CModule.pack(RawMap.of(entry.inspection)) catch refusal {
        fail bad_line(file, entry.line, refusal.reason)
      }

      add(bytes)
      is_empty = false
    })

    // A pipe whose writer failed looks like an empty sheet, which mustn't wipe out saved maps.
    if is_empty {
      fail BadInput { message: "{file.text()}: there are no maps to pack" }
    }
  })
}

// A map's place in its file, for messages. `number` counts from 1, and `offset` from 0.
data Place { file: Str, number: Int, offset: Int }

fn Place.bad(self, reason: Str) -> BadInput {
  BadInput { message: "{@file}: map {@number}, at byte {@offset}: {reason}" }
}

// Passes `read` the bytes that each map starts, and skips as many as it says that the map took up.
fn each_packed(files: [cli.FileOrDash], read: fn([u8], Place) -> Size fails BadInput | io.Error) {
  for file in files {
    var input = io.reader_or_stdin(file.path()), number = 1
    while input.fill(packed.max_map_size) > 0 {
      size = read(input.buffered(), Place { file: file.text(), number, offset: input.position() })
      input.skip(size)
      number += 1
    }

    // A copy that failed can leave an empty file, whose parts mustn't be left out unnoticed.
    if number == 1 { fail BadInput { message: "{file.text()}: it's empty" } }
  }
}

fn each_inspection(
  files: [cli.FileOrDash],
  visit: fn(Inspection, Place) fails BadInput | io.Error,
) {
  each_packed(files, (bytes, place) => {
    reading = packed.read(bytes) catch damage { fail place.bad(damage.message) }
    visit(reading.inspection, place)
    reading.size
  })
}

fn show(files: Files, is_upright: Bool) {
  io.with_stdout(add => {
    var has_printed = false
    each_inspection(files, (inspection, _) => {
      view = if is_upright { inspection.view.upright().held(Pose {}) } else { inspection.view }
      add("{sheet.format(Inspection { ..inspection, view })}\n")
      has_printed = true
    }) catch stop {
      // A pipe doesn't carry the exit code, so this line keeps `pack` from saving only some maps.
      // If it can't be written either, the first failure is still the one to report.
      if has_printed {
        add("incomplete\n") catch _ {}
      }

      fail stop
    }
  })
}

fn verify_readers(files: Files) {
  var maps = 0, cells = 0
  each_packed(files, (bytes, place) => {
    // The C reader is sent a copy, so it gets no more than one map could need.
    reading = verify.read_both(bytes.first_items(packed.max_map_size)) catch mismatch {
      fail place.bad(mismatch.reason)
    }

    maps += 1
    cells += reading.map.cells.size
    reading.size
  })

  compared = "{cells.with_noun("cell", "cells")} in {maps.with_noun("map", "maps")}"
  io.with_stdout(add => add("Both readers agree on {compared}.\n"))
}

// The parts of all the files, and how many of them came from the first.
data Input { survey: Survey, first_file_size: Size }

// Whatever the command, nothing is judged but a survey that was read whole, and whose areas fit.
claim before findings.find(survey, _) {
  last read_survey returned input and identical(input.survey, survey)
}

fn read_survey(files: Files, ignored: List<Area>) -> Input {
  // Just the maps that the reader accepts are counted, and one that's refused ends the survey.
  claim before Survey.add(_, inspection) {
    last packed.read returned reading and reading.inspection == inspection
  }

  claim if succeeds { packed.read never failed and Survey.add never failed }
  claim if succeeds { add_maps never failed and areas.check returned _ }
  claim if succeeds {
    result.survey.parts.size == packed.read.calls.size and result.survey.ignored == ignored
  }

  claim if succeeds {
    last start_survey returned first and result.first_file_size == first.parts.size
  }

  var survey = start_survey(files[0], ignored)
  first_file_size = survey.parts.size
  add_maps(edit survey, files[1..])
  areas.check(ignored, survey.grid_shape()) catch misfit {
    fail BadInput { message: misfit.reason }
  }

  Input { survey, first_file_size }
}

fn start_survey(file: cli.FileOrDash, ignored: List<Area>) -> Survey {
  var survey = Survey.new(ignored)
  add_maps(edit survey, [file])
  survey
}

fn add_maps(edit survey: Survey, files: [cli.FileOrDash]) {
  // A survey that's extended keeps the same rules as one that's read whole.
  claim before Survey.add(_, inspection) {
    last packed.read returned reading and reading.inspection == inspection
  }

  claim if succeeds { packed.read never failed and Survey.add never failed }
  claim if succeeds {
    survey.parts.size == (old survey).parts.size + packed.read.calls.size
  }

  claim survey.ignored == (old survey).ignored

  each_inspection(files, (inspection, place) => {
    survey.add(inspection) catch refusal {
      fail place.bad(match refusal {
        :repeated_part => "part {inspection.part} was already counted"
        :other_shape(expected, found) => {
          "upright, part {inspection.part} is {found.text()}, but the first was {expected.text()}"
        }
      })
    }
  })
}

fn print_report(files: Files, options: ReportOptions) {
  claim before findings.find(survey, min_sample) {
    min_sample == options.min_sample and survey.ignored == options.ignore
  }

  survey = read_survey(files, options.ignore).survey
  found = findings.find(survey, options.min_sample)
  io.with_stdout(add => {
    add(report.summary(survey, found, options.min_sample))
    for at, finding in found.filter(each => each.is_recurring()) {
      add(drawing.heading(at, report.headline(survey, finding)))
      add(drawing.draw(survey, finding, options.all))
    }
  })
}

fn print_comparison(before: cli.FileOrDash, after: cli.FileOrDash, options: CompareOptions) {
  // The repair comes just after the first file's parts, and nothing is judged until both are read.
  claim before before_after.compare(survey, split, _, sample) {
    sample == options.min_sample
      and survey.ignored == options.ignore
      and last read_survey returned input
      and identical(input.survey, survey)
      and split == input.first_file_size
  }

  // One survey has both files, so that they agree on the flaws and their spots.
  Input { survey, first_file_size } = read_survey([before, after], options.ignore)
  min_sample = options.min_sample
  found = findings.find(survey, min_sample)
  compared = before_after.compare(survey, first_file_size, found, min_sample)
  io.with_stdout(add => {
    add(compare_report.summary(survey, compared, found, min_sample))
    for at, flaw in compared.flaws {
      add(drawing.heading(at, compare_report.headline(survey, flaw)))
      add(drawing.draw_comparison(survey, flaw))
    }
  })
}

fn run(command: Command) {
  match command {
    :report(files, options) => print_report(files, options)
    :compare(before, after, options) => print_comparison(before, after, options)
    :pack(file, options) => pack(file, options.out.path())
    :show(files, options) => show(files, options.upright)
    :verify(files) => verify_readers(files)
  }
}

fn main() -> u8 {
  command = cli.read<Command>("defectmap") catch e { return cli.report(e) }
  run(command) catch e {
    return match e {
      BadInput(bad) => io.report(1, "defectmap: {system.unquoted_line(bad.message)}")
      io.Error(reason) => io.report(2, "defectmap: {reason}")
    }
  }

  0
}
