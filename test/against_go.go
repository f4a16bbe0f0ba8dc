//go:build ignore

// The Go half of against_go.py. It runs each of `functions` with every sequence of choices, and
// watches the real variables to see where each error's last copy goes.
//
// It reads the reported paths, such as "12 40 13=true case@35" for a call, the line of its loss
// and the choices between them. It prints each call that ran, each line that lost its error, and
// the kinds of loss that it saw on the reported paths.
package main

import (
	"bufio"
	"fmt"
	"os"
	"slices"
	"strconv"
)

const maxChoices = 16

type variable struct {
	place     *error
	id, depth int
	frame     *frame
}

// isKept says whether a deferred call needs it, so that it outlives its scope.
func (v *variable) isKept() bool {
	return slices.ContainsFunc(frames, func(f *frame) bool { return slices.Contains(f.needs, v.place) })
}

// A frame is one call of a function.
type frame struct {
	result      *error   // if it's named
	needs       []*error // what its deferred calls mention
	hasDefer    bool
	passesPanic bool // Its caller's variables are lost where it panics.
}

type failure struct {
	call, start int // start is the size of the trace at the call.
	holders     []*variable
	isSettled   bool // It has been examined or lost.
	sawInner    bool // A variable that hid one of its holders was read.
}

func (*failure) Error() string { return "" }

// A loss has all that decides its kind, apart from what the function goes on to do.
type loss struct {
	path, kind, context string
	sawInner            bool
}

// After a loss, a watch waits to see if a variable that the error's had hidden is read.
type watch struct {
	loss   loss
	hidden *variable
}

type stopped struct{}

// The state of one run
var (
	script    []bool // the choices to make, after which each one is false
	made      int
	hasReady  bool // A channel of the select in hand is ready.
	trace     []byte
	frames    []*frame
	variables []*variable // those that are alive
	failures  []*failure
	watches   []watch
	deferred  []int // the line of each defer statement so far
	exitLine  int
	hasExited bool // The code that still runs wouldn't have, so it makes no errors and no choices.
)

// What's known from all the runs
var (
	hiddenBy  = map[int]int{} // The id of the variable that each one hides, or 0.
	reported  = map[string]bool{}
	ran       = map[int]bool{}
	lost      = map[[2]int]bool{}
	readOuter = map[loss]bool{} // It has each loss on a reported path.
)

// These are called by the code that errtrack sees.

func fail(call int) error {
	if hasExited {
		return nil
	}
	ran[call] = true
	failures = append(failures, &failure{call: call, start: len(trace)})
	return failures[len(failures)-1]
}

func use(errs ...error) {
	for _, err := range errs {
		if f, ok := err.(*failure); ok {
			f.isSettled = true
		}
	}
}

func useAt(place *error) { use(peek(place)) }

func pick(errs ...error) bool {
	if hasExited {
		return false
	}
	use(errs...)
	made++
	return made <= len(script) && script[made-1]
}

func choose(id int, errs ...error) bool {
	answer := pick(errs...)
	trace = append(strconv.AppendInt(append(trace, ' '), int64(id), 10), '=')
	trace = strconv.AppendBool(trace, answer)
	return answer
}

func tag(errs ...error) int {
	use(errs...)
	return 1
}

func matches(errs ...error) int {
	if pick(errs...) {
		return tag()
	}
	return 0
}

type (
	left   struct{ error }
	middle struct{ error }
	right  struct{ error }
	none   struct{ error }
)

func someType(errs ...error) error {
	if pick(errs...) {
		return left{}
	} else if pick() {
		return right{}
	}
	return none{}
}

func items(id int) func(func(error) bool) {
	return func(yield func(error) bool) {
		for choose(id) && yield(nil) {
		}
	}
}

// At most one of a select's channels is ready, and it can both send and receive.
func ready() chan error {
	if hasReady || !pick() {
		return nil
	}
	return lastReady()
}

func lastReady() chan error {
	if hasReady {
		return nil
	}
	hasReady = true
	channel := make(chan error, 2)
	channel <- nil
	return channel
}

// These are called only by the copy that runs.

func took(line int) { trace = strconv.AppendInt(append(trace, " case@"...), int64(line), 10) }

func selected(line int) {
	hasReady = false
	took(line)
}

// offer follows NOTES.md in passing on what a select offers to send, even if it isn't sent.
func offer(err error) error {
	use(err)
	return err
}

func find(place *error) *variable {
	for _, v := range variables {
		if v.place == place {
			return v
		}
	}
	return nil
}

func hides(inner, outer *variable) bool {
	for id := hiddenBy[inner.id]; id != 0; id = hiddenBy[id] {
		if id == outer.id {
			return true
		}
	}
	return false
}

func innermost() *frame { return frames[len(frames)-1] }

func enter(f frame) { frames = append(frames, &f) }

func declare(place *error, id, hidden, depth int) bool {
	hiddenBy[id] = hidden
	variables = append(variables, &variable{place: place, id: id, depth: depth, frame: innermost()})
	settle(0, "", false) // This only notes what it holds.
	return true
}

func postpone(line int, needs ...*error) {
	deferred = append(deferred, line)
	innermost().needs = append(innermost().needs, needs...)
}

// load is a read of a variable by its name.
func load(place *error) error {
	v := find(place)
	isHidden := func(holder *variable) bool { return hides(v, holder) }
	for _, f := range failures {
		if !f.isSettled && *place != error(f) && slices.ContainsFunc(f.holders, isHidden) {
			f.sawInner = true
		}
	}
	return peek(place)
}

func peek(place *error) error {
	for _, w := range watches {
		if w.hidden.place == place {
			readOuter[w.loss] = true
		}
	}
	return *place
}

func stored(line int, kind string, places ...*error) {
	watches = slices.DeleteFunc(watches, func(w watch) bool {
		return slices.Contains(places, w.hidden.place)
	})
	settle(line, kind, false)
}

// settle notes each error that no variable holds any more.
func settle(line int, kind string, endsScope bool) {
	for _, f := range failures {
		holds := func(v *variable) bool { return *v.place == error(f) }
		if f.isSettled {
			continue
		}
		if slices.ContainsFunc(variables, holds) {
			f.holders = slices.DeleteFunc(append(f.holders[:0], variables...), not(holds))
			continue
		}
		f.isSettled, lost[[2]int{f.call, line}] = true, true
		path := strconv.Itoa(f.call) + " " + strconv.Itoa(line) + string(trace[f.start:])
		if reported[path] {
			noteLoss(f, loss{path: path, kind: kind, sawInner: f.sawInner}, endsScope)
		}
	}
}

func noteLoss(f *failure, l loss, endsScope bool) {
	context := slices.Clone(deferred)
	for _, holder := range f.holders {
		context = append(context, -holder.id)
	}
	l.context = fmt.Sprint(context)
	if !readOuter[l] {
		readOuter[l] = false
	}
	for _, v := range variables {
		if endsScope && slices.ContainsFunc(f.holders, func(h *variable) bool { return hides(h, v) }) {
			watches = append(watches, watch{l, v})
		}
	}
}

func not(test func(*variable) bool) func(*variable) bool {
	return func(v *variable) bool { return !test(v) }
}

func drop(line int, endsScope bool, ends func(*variable) bool) {
	variables = slices.DeleteFunc(variables, ends)
	watches = slices.DeleteFunc(watches, func(w watch) bool { return ends(w.hidden) })
	settle(line, "abandoned", endsScope)
}

// leave ends the scopes that are deeper than depth.
func leave(line, depth int) {
	f := innermost()
	drop(line, true, func(v *variable) bool { return v.frame == f && v.depth > depth && !v.isKept() })
}

func returns(line int) {
	f := innermost()
	drop(line, false, func(v *variable) bool { return v.frame == f && v.place != f.result && !v.isKept() })
}

// returned makes a literal's result the error of its call, which the program follows afresh.
func returned(call int, _ error) error { return fail(call) }

// gives is a return statement that has a value.
func gives(line int, value error) error {
	if result := innermost().result; result != nil {
		*result = value
		stored(line, "abandoned", result)
	} else {
		use(value)
	}
	returns(line)
	return value
}

// panics follows NOTES.md in keeping a named result just if its function has a defer.
func panics(line int) {
	at := len(frames) - 1
	for frames[at].passesPanic {
		at--
	}
	drop(line, false, func(v *variable) bool {
		isReturned := frames[at].hasDefer && v.place == frames[at].result
		return slices.Contains(frames[at:], v.frame) && !v.isKept() && !isReturned
	})
}

// exit stands in for os.Exit, which would end the other runs too.
func exit() {
	drop(exitLine, false, func(*variable) bool { return true })
	hasExited = true
	panic(stopped{})
}

// finish runs after all of a function's deferred calls.
func finish(line int) {
	f := innermost()
	isReturned := find(f.result) != nil
	if isReturned {
		use(*f.result)
	}
	drop(line, true, func(v *variable) bool { return v.frame == f && v.place != f.result })
	if isReturned {
		peek(f.result)
	}
	drop(line, true, func(v *variable) bool { return v.frame == f })
	frames = frames[:len(frames)-1]
}

func run(function func() error, choices []bool) {
	defer func() {
		if r := recover(); r != nil && r != (stopped{}) {
			panic(r)
		}
	}()
	script, made, trace, failures, deferred = choices, 0, trace[:0], failures[:0], deferred[:0]
	hasExited = false
	function()
}

func explore(function func() error, choices []bool) {
	run(function, choices)
	for turn, end := len(choices), min(made, maxChoices); turn < end; turn++ {
		next := make([]bool, turn+1)
		copy(next, choices)
		next[turn] = true
		explore(function, next)
	}
}

func main() {
	for lines := bufio.NewScanner(os.Stdin); lines.Scan(); {
		reported[lines.Text()] = true
	}
	for _, function := range functions {
		explore(function, nil)
	}
	for call := range ran {
		fmt.Println("ran", call)
	}
	for place := range lost {
		fmt.Println("lost", place[0], place[1])
	}
	for l, sawOuter := range readOuter {
		if l.sawInner || sawOuter {
			l.kind = "mistaken"
		}
		fmt.Println("took", l.kind, l.path)
	}
}
