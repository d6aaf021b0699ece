// The defectmap command. Only this module touches files and streams.
import cli
import io
import system
import ./c_module { CModule, RawMap }
import ./sheet

// Traces recurring flaws on molded parts to a mold cavity or a material batch.
type Command =
  | pack(sheet: cli.FileOrDash, PackOptions)  // pack maps that are typed as text

data PackOptions {
  out: cli.File,  // the file of packed maps to write
}

Command is cli.Cli
PackOptions is cli.Cli { out as "-o --out FILE" }

// The input is wrong, and the message says where and how.
type BadInput { message: Text }

fn bad_line(file: cli.FileOrDash, line: Int, reason: Str) -> BadInput {
  BadInput { message: "{file.text()}: line {line}: {reason}" }
}

fn each_entry(file: cli.FileOrDash, visit: fn(sheet.Entry) fails BadInput | io.Error) {
  var parser = sheet.Parser.new()
  {
    io.reader_or_stdin(file.path()).each_line(line => {
      if parser.add_line(line) is some(entry) { visit(entry) }
    })

    if parser.finish() is some(entry) { visit(entry) }
  } catch sheet.Error(e) {
    fail bad_line(file, e.line, e.problem.message)
  }
}

fn pack(file: cli.FileOrDash, out: Path) {
  if file.path() is some(path) and io.is_same_file(path, out) {
    fail BadInput { message: "{file.text()}: --out would overwrite the sheet" }
  }

  io.save_or_print(out, add => each_entry(file, entry => {
    packed = CModule.pack(RawMap.of(entry.inspection)) catch refusal {
      fail bad_line(file, entry.line, refusal.reason)
    }

    add(packed)
  }))
}

fn run(command: Command) {
  match command {
    :pack(file, options) => pack(file, options.out.path())
  }
}

fn main() -> u8 {
  command = cli.read<Command>("defectmap") catch e { return cli.report(e) }
  run(command) catch e {
    return match e {
      BadInput(bad) => io.report(1, "defectmap: {system.unquoted_line(bad.message)}")
      io.Error(reason) => io.report(2, "defectmap: {reason}")
    }
  }

  0
}
