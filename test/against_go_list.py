#!/usr/bin/env python3
"""Compares the packages that the built program, $PROGRAM, checks with those of `go list ./...`.

It starts in an empty folder, and makes random modules there, out of the names that mean something
to the go command. Every package loses one error, so the findings show which were checked.
Other modules have inner ones that they vendor, and each import has to get the copy that Go's does.
SEED=n gives other modules.
"""
import itertools
import os
import random
import re
import subprocess
import sys
from pathlib import Path

MODULE_COUNT = 60
NAMES = ["a", "b", "ab", "vendor", "vendors", "testdata", "_a", ".a", "a_", "go.mod", "b.go"]
rng = random.Random(int(os.environ.get("SEED", "1")))


def fill(folder, depth):
    if rng.random() < 0.8:
        Path(folder, "p.go").write_text("package p; func A(f func() error) { f() }\n")
    for name in rng.sample(NAMES, depth + 1 if depth else 0):
        below = folder / name
        if not below.exists():
            below.mkdir()
            if rng.random() < 0.15:
                Path(below, "go.mod").write_text("module example.com/inner\n")
            fill(below, depth - 1)


def go(module, *arguments):
    result = subprocess.run(["go", *arguments], cwd=module, capture_output=True, text=True)
    assert result.returncode == 0, result.stderr
    return result.stdout


def ignore_lines():
    def pattern():
        names = "/".join(rng.choices(NAMES[:3], k=rng.randint(1, 2)))
        path = rng.choice(["", "./"]) + names + rng.choice(["", "", "/"])
        return rng.choice(["{}", '"{}"', "{} // why"]).format(path)

    forms = ["ignore {}\n", "ignore (\n\t{}\n\n\t{}\n)\n", "// ignore {}\n", "godebug (\n)\n"]
    return "".join(form.format(pattern(), pattern()) for form in rng.sample(forms, 2))


def package_differences(module, can_ignore):
    module.mkdir()
    ignored = ignore_lines() if can_ignore else ""
    Path(module, "go.mod").write_text(f"module example.com/m\ngo 1.23\n{ignored}")
    fill(module, 3)
    folders = go(module, "list", "-f", "{{.Dir}}", "./...").splitlines()
    listed = {Path(folder, "p.go").relative_to(module) for folder in folders}

    result = subprocess.run([os.environ["PROGRAM"], module], capture_output=True, text=True)
    if result.returncode != (1 if listed else 0):
        yield f"exit code {result.returncode}: {result.stderr}"
    checked = set(map(Path, re.findall(r"^(\S+):\d+:\d+: abandoned", result.stdout, re.M)))
    yield from (f"{file} wasn't checked" for file in sorted(listed - checked))
    yield from (f"{file} isn't in ./..." for file in sorted(checked - listed))


def import_differences(module):
    def write(name, text):
        Path(module, name).parent.mkdir(parents=True, exist_ok=True)
        Path(module, name).write_text(text)

    # Each copy of a package declares one name, which says where it is.
    folders = ["/".join(names) for n in (1, 2, 3) for names in itertools.product("ab", repeat=n)]
    paths = [f"example.com/m/{folder}" for folder in folders]
    go_mod, modules_txt = "module example.com/m\ngo 1.23\n", {}
    inner = [path for path in paths if rng.random() < 0.2]
    for path in inner:
        write(f"{path.removeprefix('example.com/m/')}/go.mod", f"module {path}\n")
        go_mod += f"require {path} v1.0.0\n"
        modules_txt[path] = f"# {path} v1.0.0\n## explicit; go 1.23\n"
    for folder, path in zip(folders, paths):
        write(f"{folder}/p.go", "package p; const Local = 0\n")
        if owners := [owner for owner in inner if f"{path}/".startswith(f"{owner}/")]:
            modules_txt[owners[-1]] += f"{path}\n"
        if owners or rng.random() < 0.2:  # Go passes over a copy that modules.txt doesn't list.
            write(f"vendor/{path}/p.go", "package p; const Vendored = 0\n")
    write("go.mod", go_mod)
    write("vendor/modules.txt", "".join(modules_txt.values()))

    for n, line in enumerate(go(module, "list", "-f", "{{.Dir}}", *paths).splitlines()):
        name = "Vendored" if Path(line).is_relative_to(module / "vendor") else "Local"
        write(f"use{n}.go", f'package m; import p "{paths[n]}"; const _ = p.{name}\n')
    result = subprocess.run([os.environ["PROGRAM"], module], capture_output=True, text=True)
    if result.returncode != 0:
        yield result.stderr.splitlines()[0]


def main():
    os.environ["GOROOT"] = go(".", "env", "GOROOT").strip()
    can_ignore = "go1.25" in go(".", "list", "-f", "{{context.ReleaseTags}}", "errors")
    problems = [f"m{n}: {problem}" for n in range(MODULE_COUNT)
                for problem in package_differences(Path(f"m{n}").resolve(), can_ignore)]
    problems += [f"i{n}: {problem}" for n in range(MODULE_COUNT)
                 for problem in import_differences(Path(f"i{n}").resolve())]
    if problems:
        sys.exit("\n".join(problems))


main()
