#!/usr/bin/env python3
"""Compares the built program, $PROGRAM, with what Go really does. It starts in an empty folder.

It makes random functions in which every condition is a free choice, and has Go run each of them
with every sequence of choices. The calls whose errors went unexamined in some run must be exactly
those that are reported, and some such run must have made the choices that each path shows.
"""
import itertools
import os
import random
import re
import subprocess
import sys
from pathlib import Path

FUNCTION_COUNT = 2000
NAMES = ["err", "other"]  # With so few, inner variables often hide outer ones.
rng = random.Random(int(os.environ.get("SEED", "1")))
numbers = itertools.count(1)


def call():
    return f"fail({next(numbers)})"


def choice():
    return rng.choice([f"choose({next(numbers)})", f"choose({next(numbers)}, {rng.choice(NAMES)})"])


def condition():
    form = rng.choice(["{}", "{}", "{}", "!{}", "{} && {}", "{} || !{}", "!({} && {})"])
    return form.format(choice(), choice())


def value():
    return rng.choice([call(), call(), call(), rng.choice(NAMES), "error(nil)"])


def block(depth, jumps):
    """Returns some lines. `jumps` has the statements that may end them."""
    lines = []
    if rng.random() < 0.3:
        name = rng.choice(NAMES)
        lines += [f"{name} := {value()}", f"_ = {name}"]
    for _ in range(rng.randint(1, 2)):
        lines += statement(depth, jumps)
    if rng.random() < 0.3:
        lines.append(rng.choice(jumps))
    return ["{", *lines, "}"]


def simple_statement():
    name = rng.choice(NAMES)
    return rng.choice([
        f"{name} = {value()}", f"{name} = {value()}", f"use({name})", f"use({name})",
        "use(err, other)", f"err, other = {rng.choice(NAMES)}, {value()}", f"_ = {value()}",
    ])


def statement(depth, jumps):
    if depth == 0 or rng.random() < 0.45:
        return [simple_statement()]

    def body(*more_jumps):
        return "\n".join(block(depth - 1, jumps + [*more_jumps] * 2))

    name, label = rng.choice(NAMES), f"L{next(numbers)}"
    uses_label = f"if false {{ goto {label} }}"  # Go refuses a label that nothing names.
    forms = [
        lambda: f"if {condition()} {body()}",
        lambda: f"if {condition()} {body()} else {body()}",
        lambda: f"if {name} := {call()}; {condition()} {body()} else {{ _ = {name} }}",
        lambda: f"for ; {choice()}; {simple_statement()} {body('break', 'continue')}",
        lambda: f"{{\n{uses_label}\n{label}:\nfor {choice()} "
        + body(f"break {label}", f"continue {label}") + "\n}",
        lambda: f"switch {{\ncase {condition()}: {body('break')}\n{rng.choice(['', 'fallthrough'])}\n"
        + f"default: {body('break')}\ncase {choice()}, {choice()}: {body()}\n}}",
        lambda: f"{{\n{uses_label}\n{body(f'goto {label}')}\n{label}:\n}}",
        lambda: f"{{\n{label}:\n{body()}\nif {choice()} {{ goto {label} }}\n}}",
    ]
    return [rng.choice(forms)()]


def function(name):
    """Functions with a defer have no goto or panic, where the program only approximates it."""
    while True:
        jumps = ["return err", "return other", "return nil", "panic(stopped{})"]
        lines = []
        for _ in range(rng.randint(2, 4)):
            if rng.random() < 0.15:
                lines += ["defer func() {", *block(1, ["return"]), "}()"]
            lines += statement(2, jumps)
        text = "\n".join([*lines, rng.choice(["return", "return other", "use(other)\nreturn"])])
        is_exact = "defer" not in text or not re.search("goto|panic", text)
        if is_exact and text.count("choose") <= 7:
            return f"func {name}() (err error) {{\nvar other error\n_ = other\n{text}\n}}\n"


# Reads paths such as "12 13=true 15=false", and prints those that no losing run took. Then prints
# each call whose error some run lost.
DRIVER = """package main

import ("bufio"; "fmt"; "os"; "strconv"; "strings")

type failure struct{ call, start int; examined bool }
type stopped struct{}

func (*failure) Error() string { return "" }

var (
	script   []bool // the choices to make, after which each one is false
	made     int
	trace    []byte
	failures []*failure
)

func fail(call int) error {
	failures = append(failures, &failure{call: call, start: len(trace)})
	return failures[len(failures)-1]
}

func use(errs ...error) {
	for _, err := range errs {
		if err != nil { err.(*failure).examined = true }
	}
}

func choose(id int, errs ...error) bool {
	use(errs...)
	answer := made < len(script) && script[made]
	made++
	trace = append(strconv.AppendInt(append(trace, ' '), int64(id), 10), '=')
	trace = strconv.AppendBool(trace, answer)
	return answer
}

func run(function func() error) {
	defer func() {
		if r := recover(); r != nil { _ = r.(stopped) }
	}()
	use(function())
}

func main() {
	const maxChoices = 16
	untaken, lost := map[int]map[string]bool{}, map[int]bool{}
	for lines := bufio.NewScanner(os.Stdin); lines.Scan(); {
		number, _, _ := strings.Cut(lines.Text(), " ")
		call, _ := strconv.Atoi(number)
		if untaken[call] == nil { untaken[call] = map[string]bool{} }
		untaken[call][lines.Text()[len(number):]] = true
	}
	var explore func(function func() error, choices []bool)
	explore = func(function func() error, choices []bool) {
		script, made, trace, failures = choices, 0, trace[:0], failures[:0]
		run(function)
		for _, f := range failures {
			if f.examined { continue }
			lost[f.call] = true
			for path := range untaken[f.call] {
				if strings.HasPrefix(string(trace[f.start:]), path) { delete(untaken[f.call], path) }
			}
		}
		for turn, end := len(choices), min(made, maxChoices); turn < end; turn++ {
			next := make([]bool, turn+1)
			copy(next, choices)
			next[turn] = true
			explore(function, next)
		}
	}
	for _, function := range functions { explore(function, nil) }
	for call, paths := range untaken {
		for path := range paths { fmt.Println("untaken", call, path) }
	}
	for call := range lost { fmt.Println("lost", call) }
}
"""

names = [f"f{n}" for n in range(FUNCTION_COUNT)]
source = "package main\n" + "".join(map(function, names))
source += f"var functions = []func() error{{{', '.join(names)}}}\n"
os.mkdir("sample")  # Go ignores a go.mod at the top of the temporary folder.
os.chdir("sample")
Path("go.mod").write_text("module sample\ngo 1.22\n")
Path("functions.go").write_text(source)
Path("driver.go").write_text(DRIVER)

os.environ["GOROOT"] = subprocess.check_output(["go", "env", "GOROOT"], text=True).strip()
checked = subprocess.run([os.environ["PROGRAM"]], capture_output=True, text=True)
assert checked.returncode == 1, checked.stderr

lines, reported, paths = source.split("\n"), set(), ""
for finding in checked.stdout.split("\n\n"):
    place = re.match(r"functions.go:(\d+):(\d+)", finding)
    if place:
        number = re.match(r"fail\((\d+)", lines[int(place[1]) - 1][int(place[2]) - 1:])[1]
        reported.add(number)
        choices = re.findall(r"`choose\((\d+)[^`]*` is (true|false)", finding)
        paths += number + "".join(f" {asked}={answer}" for asked, answer in choices) + "\n"

ran = subprocess.check_output(["go", "run", "."], input=paths, text=True)
lost = set(re.findall(r"^lost (\d+)", ran, re.M))
problems = re.findall(r"^untaken.*", ran, re.M)
problems += [f"fail({number}) is reported, but no run lost it" for number in reported - lost]
problems += [f"a run lost fail({number}), but it isn't reported" for number in lost - reported]
if problems:
    sys.exit("\n".join(problems))

calls = source.count("fail(")
print(f"{calls} calls, {len(lost)} of them lost, on {paths.count(chr(10))} paths")
assert calls / 10 < len(lost) < calls * 9 / 10, "too few calls are on one side to show much"
