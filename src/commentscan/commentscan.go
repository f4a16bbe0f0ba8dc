// Package commentscan finds a Go file's //errtrack:accept comments, and the calls that they cover.
package commentscan

import (
	"bytes"
	"go/ast"
	"go/scanner"
	"go/token"
	"go/types"
	"strings"
	"unicode"
)

type Comment struct {
	At     token.Position
	Covers int    // a line of the same file
	Reason string // It's trimmed, and may be empty.
}

const acceptWord = "errtrack:accept"

// Find goes by a file's tokens, since its tree doesn't say whether code precedes a comment.
func Find(name string, contents []byte) (comments []Comment) {
	if !bytes.Contains(contents, []byte(acceptWord)) {
		return nil
	}
	file := token.NewFileSet().AddFile(name, -1, len(contents))
	var tokens scanner.Scanner
	tokens.Init(file, contents, nil, scanner.ScanComments)
	lastCodeLine := 0
	for pos, kind, text := tokens.Scan(); kind != token.EOF; pos, kind, text = tokens.Scan() {
		position := file.PositionFor(pos, false)
		if kind != token.COMMENT {
			if text != "\n" { // That's a semicolon which the scanner added.
				lastCodeLine = position.Line + strings.Count(text, "\n")
			}
		} else if reason, ok := reasonIn(text); ok {
			covers := position.Line
			if lastCodeLine < position.Line {
				covers++
			}
			comments = append(comments, Comment{At: position, Covers: covers, Reason: reason})
		}
	}
	return comments
}

// reasonIn also says whether the comment is one of errtrack's.
func reasonIn(comment string) (string, bool) {
	rest, ok := strings.CutPrefix(strings.TrimLeft(strings.TrimPrefix(comment, "//"), " "), acceptWord)
	endsWord := rest == "" || strings.IndexFunc(rest, unicode.IsSpace) == 0
	return strings.TrimFunc(rest, isBlank), ok && endsWord
}

// isBlank includes the characters that have no width, as Stet's is_blank does for a list's reasons.
func isBlank(r rune) bool {
	return unicode.IsSpace(r) || strings.ContainsRune("\u200b\u200c\u200d\u2060", r)
}

// ExcusableCalls returns the line of each call that a comment covers, by what the call calls. Such a
// call excuses its comment if it can't be reached, as excuses.stet explains.
func ExcusableCalls(positions *token.FileSet, file *ast.File, info *types.Info, comments []Comment) map[ast.Expr]int {
	if len(comments) == 0 {
		return nil
	}
	isCovered, calls := map[int]bool{}, map[ast.Expr]int{}
	for _, comment := range comments {
		isCovered[comment.Covers] = true
	}
	for node := range ast.Preorder(file) {
		if call, ok := node.(*ast.CallExpr); ok && !info.Types[call.Fun].IsType() {
			if line := positions.PositionFor(call.Pos(), false).Line; isCovered[line] {
				calls[ast.Unparen(call.Fun)] = line
			}
		}
	}
	return calls
}
