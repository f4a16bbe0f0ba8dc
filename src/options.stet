// The command line. The comments below are what --help prints.
import cli

// Shows where the errors that a Go module's calls return are lost. Reads Go's standard library
// from $GOROOT, or else from /usr/local/go.
pub data Options {
  folder: cli.File?,  // the folder that has go.mod, if it isn't this one
  all: Bool,          // also show prints to the console or to memory whose errors are ignored
  accept: cli.File?,  // accept the drops of the calls that this file lists
  accepted: Bool,     // also show the accepted findings, with their reasons
  tests: Bool,        // also check the _test.go files
  tags: Text = "",    // build tags, with commas between them
}

pub Options is cli.Cli {
  folder as "FOLDER", accept as "--accept FILE", tags as "--tags TAGS"
}

pub fn Options.build_tags(self) -> List<Text> { @tags.split(',').map(tag => copy tag.trim()) }
