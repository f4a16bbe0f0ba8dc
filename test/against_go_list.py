#!/usr/bin/env python3
"""Compares the packages that the built program, $PROGRAM, checks with those of `go list ./...`.

It starts in an empty folder, and makes random modules there, out of the names that mean something
to the go command. Every package loses one error, so the findings show which were checked.
Other modules have inner ones that they vendor, and each import has to get the copy that Go's does.
In the last ones, each mix of GOOS, GOARCH and CGO_ENABLED has to get the files that Go's does.
SEED=n gives other modules.
"""
import itertools
import json
import os
import random
import re
import subprocess
import sys
from pathlib import Path

MODULE_COUNT = 60
NAMES = ["a", "b", "ab", "vendor", "vendors", "testdata", "_a", ".a", "a_", "go.mod", "b.go"]
rng = random.Random(int(os.environ.get("SEED", "1")))


def fill(folder, depth):
    if rng.random() < 0.8:
        Path(folder, "p.go").write_text("package p; func A(f func() error) { f() }\n")
    for name in rng.sample(NAMES, depth + 1 if depth else 0):
        below = folder / name
        if not below.exists():
            below.mkdir()
            if rng.random() < 0.15:
                Path(below, "go.mod").write_text("module example.com/inner\n")
            fill(below, depth - 1)


def go(module, *arguments, env=None):
    result = subprocess.run(["go", *arguments], cwd=module, env=env, capture_output=True, text=True)
    assert result.returncode == 0, result.stderr
    return result.stdout


def ignore_lines():
    def pattern():
        names = "/".join(rng.choices(NAMES[:3], k=rng.randint(1, 2)))
        path = rng.choice(["", "./"]) + names + rng.choice(["", "", "/"])
        return rng.choice(["{}", '"{}"', "{} // why"]).format(path)

    forms = ["ignore {}\n", "ignore (\n\t{}\n\n\t{}\n)\n", "// ignore {}\n", "godebug (\n)\n"]
    return "".join(form.format(pattern(), pattern()) for form in rng.sample(forms, 2))


def package_differences(module, can_ignore):
    module.mkdir()
    ignored = ignore_lines() if can_ignore else ""
    Path(module, "go.mod").write_text(f"module example.com/m\ngo 1.23\n{ignored}")
    fill(module, 3)
    folders = go(module, "list", "-f", "{{.Dir}}", "./...").splitlines()
    listed = {Path(folder, "p.go").relative_to(module) for folder in folders}

    result = subprocess.run([os.environ["PROGRAM"], module], capture_output=True, text=True)
    if result.returncode != (1 if listed else 0):
        yield f"exit code {result.returncode}: {result.stderr}"
    checked = set(map(Path, re.findall(r"^(\S+):\d+:\d+: abandoned", result.stdout, re.M)))
    yield from (f"{file} wasn't checked" for file in sorted(listed - checked))
    yield from (f"{file} isn't in ./..." for file in sorted(checked - listed))


def import_differences(module):
    def write(name, text):
        Path(module, name).parent.mkdir(parents=True, exist_ok=True)
        Path(module, name).write_text(text)

    # Each copy of a package declares one name, which says where it is.
    folders = ["/".join(names) for n in (1, 2, 3) for names in itertools.product("ab", repeat=n)]
    paths = [f"example.com/m/{folder}" for folder in folders]
    go_mod, modules_txt = "module example.com/m\ngo 1.23\n", {}
    inner = [path for path in paths if rng.random() < 0.2]
    for path in inner:
        write(f"{path.removeprefix('example.com/m/')}/go.mod", f"module {path}\n")
        go_mod += f"require {path} v1.0.0\n"
        modules_txt[path] = f"# {path} v1.0.0\n## explicit; go 1.23\n"
    for folder, path in zip(folders, paths):
        write(f"{folder}/p.go", "package p; const Local = 0\n")
        if owners := [owner for owner in inner if f"{path}/".startswith(f"{owner}/")]:
            modules_txt[owners[-1]] += f"{path}\n"
        if owners or rng.random() < 0.2:  # Go passes over a copy that modules.txt doesn't list.
            write(f"vendor/{path}/p.go", "package p; const Vendored = 0\n")
    write("go.mod", go_mod)
    write("vendor/modules.txt", "".join(modules_txt.values()))

    for n, line in enumerate(go(module, "list", "-f", "{{.Dir}}", *paths).splitlines()):
        name = "Vendored" if Path(line).is_relative_to(module / "vendor") else "Local"
        write(f"use{n}.go", f'package m; import p "{paths[n]}"; const _ = p.{name}\n')
    result = subprocess.run([os.environ["PROGRAM"], module], capture_output=True, text=True)
    if result.returncode != 0:
        yield result.stderr.splitlines()[0]


def builds():
    """Returns each mix of the settings. An empty one is as good as none."""
    system, processor = go(".", "env", "GOHOSTOS", "GOHOSTARCH").split()
    other_processor = "amd64" if processor == "arm64" else "arm64"
    platforms = [("", ""), (system, processor), (system, ""), ("", other_processor),
                 ("windows", ""), ("js", "wasm")]
    return [{"GOOS": goos, "GOARCH": goarch, "CGO_ENABLED": cgo}
            for goos, goarch in platforms for cgo in ["", "0", "1", "yes"]]


def file_differences(module, build):
    # With CC set, the go command doesn't look for a C compiler.
    env = os.environ | build | {"CC": "cc", "GOENV": "off"}
    constraints = ["", "", "cgo", "!cgo", "cgo && linux", "!cgo || js", "!windows"]
    imports = ["", "", 'import "C"', 'import (_ "unsafe"; "C")', '// import "C"']

    # Each file declares its own name, and loses one error.
    for folder in ["own", "vendor/x.org/dep"]:
        Path(module, folder).mkdir(parents=True)
        Path(module, folder, "doc.go").write_text("package p\n")
        for n in range(12):
            constraint = rng.choice(constraints)
            name = f"F{n}{rng.choice(['', '', '', '_js', '_linux', '_arm64'])}"
            Path(module, folder, f"{name}.go").write_text(
                f"//go:build {constraint}\n\n" * bool(constraint)
                + f"package p\n{rng.choice(imports)}\nfunc {name}(f func() error) {{ f() }}\n")
    Path(module, "go.mod").write_text("module example.com/m\ngo 1.23\nrequire x.org/dep v1.0.0\n")
    Path(module, "vendor/modules.txt").write_text("# x.org/dep v1.0.0\n## explicit\nx.org/dep\n")

    def listed(package):
        found = json.loads(go(module, "list", "-json", package, env=env))
        plain, cgo, left_out = (found.get(f"{kind}Files", []) for kind in ["Go", "Cgo", "IgnoredGo"])
        return [name for name in plain + cgo if name != "doc.go"], cgo, left_out

    # This only compiles if the import has just the names of the files that are built.
    built, _, left_out = listed("x.org/dep")
    Path(module, "use.go").write_text(
        'package m; import . "x.org/dep"\n'
        + "".join(f"var _ = {name.removesuffix('.go')}\n" for name in built)
        + "".join(f"var {name.removesuffix('.go')} int\n" for name in left_out))

    built, cgo, left_out = listed("./own")
    result = subprocess.run([os.environ["PROGRAM"], module], env=env, capture_output=True, text=True)
    checked = re.findall(r"^own/(\S+):\d+:\d+: abandoned", result.stdout, re.M)
    if result.returncode != (1 if built else 0):
        yield f"exit code {result.returncode}: {result.stderr.splitlines()[0]}"
    if sorted(checked) != sorted(built):
        yield f"it checked {sorted(checked)}, and Go builds {sorted(built)}"
    counted = re.search(r"left out (\d+)", result.stderr)
    if (int(counted[1]) if counted else 0, "uses cgo" in result.stderr) != (len(left_out), bool(cgo)):
        yield f"Go leaves out {left_out} and uses cgo in {cgo}: {result.stderr.splitlines()[-1]}"


def main():
    os.environ["GOROOT"] = go(".", "env", "GOROOT").strip()
    can_ignore = "go1.25" in go(".", "list", "-f", "{{context.ReleaseTags}}", "errors")
    problems = [f"m{n}: {problem}" for n in range(MODULE_COUNT)
                for problem in package_differences(Path(f"m{n}").resolve(), can_ignore)]
    problems += [f"i{n}: {problem}" for n in range(MODULE_COUNT)
                 for problem in import_differences(Path(f"i{n}").resolve())]
    problems += [f"f{n}, with {build}: {problem}" for n, build in enumerate(builds() * 2)
                 for problem in file_differences(Path(f"f{n}").resolve(), build)]
    if problems:
        sys.exit("\n".join(problems))


main()
