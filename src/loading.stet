// Loads the trace and the properties that the command line names.
import cli
import io
import ./command_line { Options }
import ./properties { Property }
import ./stops { Stop, refusal }
import ./syntax { Mistake }
import ./traces { Trace }

// Reads standard input if there's no path. Bytes that aren't UTF-8 can only pass in a comment.
fn read_text(path: Path?) -> Text {
  claim if succeeds {
    any io.Reader.read_all(_, _) returned whole { result == whole.utf8_lossy() }
  }

  bytes = io.reader_or_stdin(path).read_all() catch e { fail Stop.for_bad_input("{e.unquoted()}") }

  bytes.utf8_lossy()
}

pub fn read_trace(file: cli.FileOrDash) -> Trace {
  // All that was read is parsed.
  claim before traces.parse(text) { last read_text returned whole and text == whole }
  claim if fails { read_text failed _ or traces.parse failed _ }

  traces.parse(read_text(file.path())) catch Mistake(e) { fail refusal("{file}", e) }
}

fn read_property_file(file: cli.File) -> List<Property> {
  // All that was read is parsed.
  claim before properties.parse_file(text) { last read_text returned whole and text == whole }
  claim if fails { read_text failed _ or properties.parse_file failed _ }

  properties.parse_file(read_text(file.path())) catch Mistake(e) { fail refusal("{file}", e) }
}

pub fn read_properties(options: Options) -> List<Property> {
  claim if succeeds { not result.is_empty() }
  claim if fails {
    read_property_file failed _
      or properties.parse failed _
      or (options.files.is_empty() and options.properties.is_empty())
  }

  // Every file is read, and no property from a file or from the command line is left out.
  claim if succeeds {
    every file in options.files {
      any read_property_file(from) returned listed {
        identical(from, file) and every property in listed { result.has(property) }
      }
    }
  }

  claim if succeeds {
    every text in options.properties {
      any properties.parse(from) returned property { from == text and result.has(property) }
    }
  }

  var all = List<Property>()
  for file in options.files { all += read_property_file(file) }

  for text in options.properties {
    all.push(properties.parse(text) catch e { fail refusal("'{text}'", e) })
  }

  if all.is_empty() { fail Stop.for_bad_input("there's no property to check") }

  all
}
