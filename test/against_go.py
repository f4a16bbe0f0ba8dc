#!/usr/bin/env python3
"""Compares the built program, $PROGRAM, with what Go really does. It starts in an empty folder.

It makes random functions in which every condition is a free choice, and has Go run each of them
with every sequence of choices. The lines where some run lost a call's error must be exactly those
that are reported. Some such run must also have made just the choices that a finding's path shows,
and have lost the error in the way that its kind says.

NOTES.md lets the program miss losses around some closures. Of the "loose" functions that have one,
this only asks that no error is reported if every run examined it.

It then puts an //errtrack:accept comment on half of the lines. Just the findings on those lines
must be accepted, and a comment that covers none must be faulty just if Go ran its line's call.

The code between « and » is only in the copy that runs, where it tells against_go.go what's
happening. An @ there stands for the line's number. SEED=n gives other functions.
"""
import itertools
import os
import random
import re
import subprocess
import sys
from collections import Counter, namedtuple
from dataclasses import dataclass, field, replace
from pathlib import Path

EXACT_COUNT, LOOSE_COUNT = 2000, 300
MAX_CHOICES = 7  # in a function's text. Its loops can make more.
MAX_DEFERS = 4  # The program follows at least this many.
NAMES = ["err", "other"]  # With so few, inner variables often hide outer ones.
rng = random.Random(int(os.environ.get("SEED", "1")))
numbers = itertools.count(1)

# Each has a helper's name, but one exits, one panics, and one returns.
HELPERS = """import "os"
func die(errs ...error) { use(errs...); «exit();»os.Exit(1) }
func fatalf() { panic(stopped{}) }
func fatal(errs ...error) { use(errs...); if len(errs) > 1 { os.Exit(1) } }
"""

Variable = namedtuple("Variable", "id function")


@dataclass(eq=False)
class Function:
    outer: "Function | None" = None
    captures: set = field(default_factory=set)
    may_panic: bool = True
    may_defer: bool = True
    has_goto: bool = False
    has_defer: bool = False
    has_loose_closure: bool = False  # one that's checked by itself
    inner: list = field(default_factory=list)  # its literals
    loops_with_defers: set = field(default_factory=set)

    def is_exact(self):
        """Whether NOTES.md has all of its code be part of the path."""
        is_loose = self.has_loose_closure or self.has_defer and self.has_goto
        return not is_loose and all(literal.is_exact() for literal in self.inner)


@dataclass
class Scope:
    function: Function
    variables: dict
    depth: int
    jumps: list  # Each makes a statement that may end a block, given that block's scope.
    loop: int = 0  # The function's outermost loop around it. Its own variables have higher ids.

    def in_loop(self):
        return replace(self, loop=self.loop or next(numbers))

    def inner(self, *more_jumps):
        # A plain break or continue goes to the nearest statement that takes it.
        jumps = [jump for jump in self.jumps if jump not in more_jumps] + [*more_jumps] * 2
        return replace(self, variables=dict(self.variables), depth=self.depth + 1, jumps=jumps)

    def declare(self, name):
        """Returns the call that has to follow the declaration."""
        hidden = self.variables[name].id if name in self.variables else 0
        self.variables[name] = Variable(next(numbers), self.function)
        return f"declare(&{name}, {self.variables[name].id}, {hidden}, {self.depth})"

    def mention(self, name=None):
        name = name or rng.choice(NAMES)
        function = self.function
        while function is not self.variables[name].function:
            function.captures.add(name)
            function = function.outer
        return name

    def read(self, name=None):
        return f"«load(&»{self.mention(name)}«)»"

    def resume(self):
        """Returns the code that ends the scopes inside this one."""
        return f"«; leave(@, {self.depth});»"

    def jump(self, text):
        return Jump(text, self)


@dataclass
class Jump:
    text: str
    target: Scope = field(compare=False)

    def __call__(self, scope):
        scope.function.has_goto |= self.text.startswith("goto")
        return self.target.resume() + self.text


def one_of(*makers):
    return rng.choice(makers)()


def call():
    return f"fail({next(numbers)})"


def arguments(scope):
    return one_of(lambda: f"{next(numbers)}", lambda: f"{next(numbers)}, {scope.read()}")


def choice(scope):
    return f"choose({arguments(scope)})"


def condition(scope):
    form = rng.choice(["{}", "{}", "{}", "!{}", "{} && {}", "{} || !{}", "!({} && {})"])
    return form.format(*(choice(scope) for _ in range(form.count("{}"))))


def value(scope):
    return one_of(call, call, call, scope.read, lambda: "error(nil)")


def stored(*names, lines_above=0):
    return f'«; stored(@-{lines_above}, "overwritten", {", ".join("&" + name for name in names)})»'


def simple_statement(scope):
    def assign():
        name = scope.mention()
        return f"{name} = {value(scope)}{stored(name)}"

    return one_of(
        assign, assign,
        lambda: f"use({scope.read()})", lambda: f"{rng.choice(['use', 'fatal'])}({scope.read()})",
        lambda: f"use({scope.read('err')}, {scope.read('other')})",
        lambda: f"{scope.mention('err')}, {scope.mention('other')} = {scope.read()}, {value(scope)}"
        + stored(*NAMES),
        lambda: f'_ = {value(scope)}«; stored(@, "abandoned")»',
    )


def block(outer, depth, *more_jumps):
    scope, lines = outer.inner(*more_jumps), []
    if rng.random() < 0.3:
        name = rng.choice(NAMES)
        lines.append(f"{name} := {value(scope)}«; {scope.declare(name)}»")
    lines += [statement(scope, depth) for _ in range(rng.randint(1, 2))]
    if rng.random() < 0.3:
        lines.append(rng.choice(scope.jumps)(scope))
    return "\n".join(["{", *lines, outer.resume() + "}"])


def statement(scope, depth):
    if rng.random() < (0.15 if scope.loop else 0.06) and scope.depth < 6 and scope.function.may_defer:
        return defer(scope, rng.randint(0, 1))
    if depth == 0 or rng.random() < 0.45:
        return simple_statement(scope)
    return rng.choice(COMPOUND_STATEMENTS)(scope, depth - 1)


def plain_if(scope, depth):
    return f"if {condition(scope)} {block(scope, depth)}"


def if_else(scope, depth):
    return f"{plain_if(scope, depth)} else {block(scope, depth)}"


def if_with_variable(outer, depth):
    scope, name = outer.inner(), rng.choice(NAMES)
    start = f"if {name} := {call()}; «{scope.declare(name)} && (»{condition(scope)}«)»"
    return f"{start} {block(scope, depth)}{outer.resume()}"


def for_loop(outer, depth):
    scope = outer.in_loop()
    body = block(scope, depth, scope.jump("break"), scope.jump("continue"))
    return f"for ; {choice(scope)}; «func() {{»{simple_statement(scope)}«}}()» {body}"


def new_label():
    label = f"L{next(numbers)}"
    return label, f"«if false {{ goto {label} }};»"  # Go refuses a label that nothing names.


def labeled_loop(outer, depth):
    scope, (label, naming) = outer.in_loop(), new_label()
    jumps = ["break", "continue", f"break {label}", f"continue {label}"]
    body = block(scope, depth, *map(scope.jump, jumps))
    return f"{{\n{naming}{label}:\nfor {choice(scope)} {body}\n}}"


def clause(scope, depth):
    """Returns what follows a case's colon."""
    return block(scope, depth, scope.jump("break"))


def case(scope, depth, title):
    return f"{title}: «took(@);»{clause(scope, depth)}"


def maybe_fallthrough():
    return rng.choice(["", "fallthrough"])


def plain_switch(scope, depth):
    return "\n".join([
        "switch {",
        case(scope, depth, f"case {condition(scope)}"), maybe_fallthrough(),
        case(scope, depth, "default"),
        case(scope, depth, f"case {choice(scope)}, {choice(scope)}"),
        "}",
    ])


def tagged_switch(scope, depth):
    def title():
        values = [f"matches({one_of(str, scope.read)})" for _ in range(rng.randint(1, 2))]
        return f"case {', '.join(values)}"

    titles = [title(), rng.choice([title, lambda: "default"])()]
    rng.shuffle(titles)
    first, second = (case(scope, depth, title) for title in titles)
    return f"switch tag({one_of(str, scope.read)}) {{\n{first}\n{maybe_fallthrough()}\n{second}\n}}"


def receiver(outer):
    """Returns a scope for a body, where its value goes, and the code that the body starts with."""
    scope, name = outer.inner(), rng.choice(NAMES)
    return scope, *one_of(
        lambda: ("", ""),
        lambda: (f"{scope.mention(name)} = ", stored(name)),
        lambda: (f"{name} := ", f"«; {scope.declare(name)}»"),
    )


def type_switch(outer, depth):
    name = rng.choice(NAMES)
    lines = [f"switch {name} := someType({one_of(str, outer.read)}).(type) {{"]
    for title in rng.sample(["case nil, left", "case right, middle", "default"], 2):
        scope = outer.inner()
        start = f"{title}: «took(@); {scope.declare(name)};»"
        lines.append(start + block(scope, depth, outer.jump("break")) + outer.resume())
    return "\n".join([*lines, "}"])


def select(outer, depth):
    lines, has_default = ["select {"], rng.random() < 0.5
    for is_last in [False, True]:
        channel = "lastReady()" if is_last and not has_default else "ready()"
        if rng.random() < 0.3:
            scope, title, start = outer, f"{channel} <- «offer(»{outer.read()}«)»", ""
        else:
            scope, target, start = receiver(outer)
            title = f"{target}<-{channel}"
        body = block(scope, depth, outer.jump("break"))
        lines.append(f"case {title}: «selected(@)»{start}«;»{body}{outer.resume()}")
    if has_default:
        lines.append(f"default: «selected(@);»{clause(outer, depth)}")
    return "\n".join([*lines, "}"])


def range_loop(outer, depth):
    items = f"items({next(numbers)})"
    scope, target, start = receiver(outer.in_loop())
    body = block(scope, depth, outer.jump("break"), outer.jump("continue"))
    return f"for {target}range {items} {{{start}\n{body}\n{outer.resume()}}}"


def forward_goto(scope, depth):
    label, naming = new_label()
    return f"{{\n{naming}{block(scope, depth, scope.jump(f'goto {label}'))}\n{label}:\n}}"


def backward_goto(scope, depth):
    label, _ = new_label()
    again = scope.jump(f"goto {label}")(scope)
    return f"{{\n{label}:\n{block(scope, depth)}\nif {choice(scope)} {{ {again} }}\n}}"


def returning(_scope):
    return "«returns(@);»return"


def giving(scope):
    return f"return «gives(@, »{one_of(scope.read, scope.read, lambda: 'nil')}«)»"


def panicking(_scope):
    return "«panics(@);»" + rng.choice(["panic(stopped{})", "fatalf()"])


def dying(scope, _depth):
    # It's never certain, since NOTES.md has a defer's code checked even if no run gets to it.
    after = one_of(str, lambda: f'_ = {call()}«; stored(@, "abandoned")»')
    return f"if {choice(scope)} {{\n«exitLine = @;»die({one_of(str, scope.read)})\n{after}\n}}"


def function_body(lines, frame, start=""):
    text = "\n".join(["", *lines, "}"])
    return f"{{«enter(frame{{{frame}}}); defer finish(@+{text.count(chr(10))}); {start}»{text}"


def literal_scope(outer, ending, **allowed):
    literal = Function(outer=outer.function, **allowed)
    outer.function.inner.append(literal)
    jumps = [ending, ending, panicking] if literal.may_panic else [ending]
    return replace(outer.inner(), function=literal, jumps=jumps, loop=0)


def note_defer(scope, names):
    """A loop's defer is only followed if it's alone there, and for the variables from outside."""
    function = scope.function
    function.has_defer = True
    if scope.loop:
        function.has_loose_closure |= scope.loop in function.loops_with_defers
        function.has_loose_closure |= any(scope.variables[name].id > scope.loop for name in names)
        function.loops_with_defers.add(scope.loop)


def defer(outer, depth):
    if rng.random() < 0.2:
        name = outer.mention()
        note_defer(outer, [name])
        return f"«postpone(@, &{name});»defer useAt(&{name})"

    scope = literal_scope(outer, returning, may_panic=outer.function.may_panic)
    lines = [block(scope, depth)]
    if rng.random() < 0.1:
        outer.function.has_loose_closure = True
        lines.insert(rng.randint(0, 1), f"if recover() != nil {block(scope, 0)}")
    body = function_body(lines, "")
    outer.function.has_loose_closure |= outer.depth > 1 and not scope.function.captures
    note_defer(outer, scope.function.captures)
    needs = "".join(f", &{name}" for name in sorted(scope.function.captures))
    return f"«postpone(@{needs});»defer func() {body}()"


def invoked_literal(outer, depth):
    # The program takes one that has a defer to return, as it does any function that's called.
    may_panic = outer.function.may_panic and rng.random() < 0.5
    result = rng.choice(["", "", "error", "(err error)"])
    ending = giving if result else returning
    scope = literal_scope(outer, ending, may_panic=may_panic, may_defer=not may_panic)
    frame, start = "passesPanic: true", ""
    if "(" in result:
        frame, start = frame + ", result: &err", scope.declare("err")
    lines = [block(scope, depth), *([giving(scope)] if result else [])]
    number, body = next(numbers), function_body(lines, frame, start)
    if not result:
        return f"func() {body}()"
    name = outer.mention()
    return (f"{name} = «returned({number}, »func(/*{number}*/) {result} {body}()«)»"
            + stored(name, lines_above=body.count("\n")))


def stored_closure(outer, depth):
    outer.function.has_loose_closure = True
    scope = literal_scope(outer, returning, may_panic=False)
    body = function_body([block(scope, 0)], "")
    return f"{{\nlater := func() {body}\n{block(outer, depth)}\nlater()\n}}"


def pointer(scope, depth):
    scope.function.has_loose_closure = True
    return f"{{\np := &{scope.mention()}\n{block(scope, depth)}\nuseAt(p)\n}}"


COMPOUND_STATEMENTS = [
    plain_if, if_else, if_with_variable, for_loop, labeled_loop, plain_switch, tagged_switch,
    type_switch, select, range_loop, forward_goto, backward_goto, invoked_literal, invoked_literal,
    stored_closure, pointer, dying, dying, dying,
]


def function(name, wants_exact):
    while True:
        scope = Scope(Function(), {}, 1, [giving, giving, giving, panicking])
        start = scope.declare("err")
        lines = [f"var other error«; {scope.declare('other')}»"]
        for _ in range(rng.randint(2, 4)):
            if rng.random() < 0.1:
                lines.append(defer(scope, 1))
            lines.append(statement(scope, 2))
        lines += one_of(lambda: [returning(scope)], lambda: [giving(scope)],
                        lambda: [f"use({scope.read('other')})", returning(scope)])
        frame = f"result: &err, hasDefer: {str(scope.function.has_defer).lower()}"
        text = f"func {name}() (err error) {function_body(lines, frame, start)}\n"
        is_exact = scope.function.is_exact() and text.count("postpone") <= MAX_DEFERS
        choices = re.findall("choose|matches|someType|ready|items", text)
        if is_exact == wants_exact and len(choices) <= MAX_CHOICES:
            return text


def write_module(folder, source):
    os.mkdir(folder)
    driver = Path(__file__).with_suffix(".go").read_text()
    Path(folder, "go.mod").write_text("module sample\ngo 1.23\n")
    Path(folder, "functions.go").write_text(source)
    Path(folder, "driver.go").write_text(driver.removeprefix("//go:build ignore"))


Finding = namedtuple("Finding", "call line kind path is_in_literal")


def check(source):
    """Returns what the program finds in the plain copy."""
    write_module("plain", source)
    checked = subprocess.run([os.environ["PROGRAM"], "plain"], capture_output=True, text=True)
    assert checked.returncode == 1, checked.stderr

    lines, findings, places = source.split("\n"), [], set()
    for text in checked.stdout.split("\n\n"):
        heading = re.match(r"functions.go:(\d+):(\d+): (\w+): .* is lost at line (\d+)", text)
        if not heading:
            continue
        row, column, kind, line = heading.groups()
        steps = re.findall(r"^    (\d+):(\d+) +(.*)", text, re.M)
        assert steps[0][:2] == (row, column) and steps[-1][0] == line, f"a path is astray:\n{text}"
        assert (row, column, steps[-1][:2]) not in places, f"a place is reported twice:\n{text}"
        places.add((row, column, steps[-1][:2]))
        number = re.search(r"\d+", lines[int(row) - 1][int(column) - 1:])[0]
        path = f"{number} {line}" + "".join(map(traced, steps))
        findings.append(Finding(number, line, kind, path, "in a function literal" in text))
    return findings


def traced(step):
    """Returns what a run that takes this step of a path adds to its trace."""
    line, _, words = step
    if asked := re.fullmatch(r"`choose\((\d+).*` is (true|false)", words):
        return f" {asked[1]}={asked[2]}"
    if asked := re.fullmatch(r"the range over `items\((\d+)\)` (takes|has no).*", words):
        return f" {asked[1]}={'true' if asked[2] == 'takes' else 'false'}"
    if words.endswith("` is taken"):
        return f" case@{line}"
    return ""


def run(source, findings):
    """Returns what against_go.go prints."""
    write_module("watched", source)
    paths = "".join(finding.path + "\n" for finding in findings)
    return subprocess.check_output(["go", "run", "."], cwd="watched", input=paths, text=True)


def problems_with_comments(source, ran, first_loose):
    """`source` is the plain copy, and `ran` has the calls that some run made."""
    lines = source.split("\n")
    covered = {n for n in range(1, len(lines)) if rng.random() < 0.5}
    write_module("commented", "\n".join(
        f"{line} //errtrack:accept line {n}" if n in covered else line
        for n, line in enumerate(lines, 1)))

    def printed(*arguments):
        checked = subprocess.run([os.environ["PROGRAM"], *arguments], capture_output=True, text=True)
        *findings, faulty = checked.stdout.split("\n\n")
        return findings, faulty, checked.stderr.replace(",", "")

    def line_of(finding):
        file, line, _ = finding.split(":", 2)
        return int(line) if file == "functions.go" else None  # The driver has no comments.

    before = [(line_of(text), text) for text in printed("plain")[0]]
    left, faulty, summary = printed("commented")
    assert left == [text for n, text in before if n not in covered], "the wrong findings are left"
    shown = [text + f"\n    accepted: line {n}" * (n in covered) for n, text in before]
    assert printed("--accepted", "commented") == (shown, faulty, summary), "--accepted is wrong"
    faulty = {int(line.split(":")[1]) for line in faulty.splitlines()}
    assert summary.startswith(f"errtrack: {len(left)} findings in 2 files; "
                              f"{len(before) - len(left)} accepted; {len(faulty)} faulty"), summary

    idle, problems, excused = covered - {n for n, _ in before}, [], 0
    assert faulty <= idle, "a comment that accepts a finding is called faulty"
    for n in idle:
        call = re.fullmatch(r"[^(]*fail\((\d+)\)[^(]*", lines[n - 1])
        if call and int(call[1]) < first_loose:
            excused += n not in faulty
            if (n in faulty) != (call[1] in ran):
                problems.append(f"line {n}'s comment is {'' if n in faulty else 'not '}faulty")
    assert excused > 20, "too few calls can't be reached to show much"
    return problems


def main():
    names = [f"f{n}" for n in range(EXACT_COUNT + LOOSE_COUNT)]
    source = "package main\n" + HELPERS
    source += "".join(function(name, True) for name in names[:EXACT_COUNT])
    first_loose = next(numbers)
    source += "".join(function(name, False) for name in names[EXACT_COUNT:])
    source += f"var functions = []func() error{{{', '.join(names)}}}\n"
    numbered = (line.replace("@", str(n)) for n, line in enumerate(source.split("\n"), 1))

    os.environ["GOROOT"] = subprocess.check_output(["go", "env", "GOROOT"], text=True).strip()
    plain = re.sub("«.*?»", "", source)
    findings = check(plain)
    seen = run(re.sub("[«»]", "", "\n".join(numbered)), findings)

    lost = set(re.findall(r"^lost (\d+) (\d+)", seen, re.M))
    taken = set(re.findall(r"^took (\w+) (.*)", seen, re.M))
    lost_calls = {number for number, _ in lost}
    ran = set(re.findall(r"^ran (\d+)", seen, re.M))
    always_examined = ran - lost_calls
    reported = {(finding.call, finding.line) for finding in findings}
    # A loop's deferred literal is checked by itself too, even if it can't be reached.
    exact = [finding for finding in findings if int(finding.call) < first_loose
             and (finding.call in ran or not finding.is_in_literal)]
    problems = [f"every run examines the error of {finding}"
                for finding in findings if finding.call in always_examined]
    problems += [f"no run is like {finding}"
                 for finding in exact if (finding.kind, finding.path) not in taken]
    problems += [f"line {line} loses call {number}'s error, but it isn't reported"
                 for number, line in lost - reported if int(number) < first_loose]
    problems += problems_with_comments(plain, ran, first_loose)
    if problems:
        sys.exit("\n".join(problems))

    kinds = Counter(finding.kind for finding in exact)
    print(f"{len(always_examined)} calls always examined, {len(lost_calls)} lost: {dict(kinds)}")
    share = len(lost_calls) / (len(lost_calls) + len(always_examined))
    assert 0.1 < share < 0.9, "too few calls are on one side to show much"
    assert len(kinds) == 3 and min(kinds.values()) > 100, "a kind of finding is too rare"
    lines = plain.split("\n")
    assert sum("die(" in lines[int(f.line) - 1] for f in exact) > 100, "die loses too few errors"


main()
