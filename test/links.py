#!/usr/bin/env python3
"""Opens files through real links, which the runtime refuses if they lead out of the working folder."""
import json
import os
import pathlib
import subprocess

METHANE = {"atoms": [{"element": "carbon", "x": 0, "y": 0}], "bonds": []}
top = pathlib.Path.cwd().resolve()
home, share = top / "home", top / "share"


def run(*arguments):
    """Returns the exit code, the page, and the pad's own message."""
    command = [os.environ["PROGRAM"], *map(str, arguments)]
    result = subprocess.run(command, cwd=home, capture_output=True, encoding="utf-8", timeout=60)
    return result.returncode, result.stdout, result.stderr.partition("molsketch: ")[2].strip()


def files():
    return {path: path.read_bytes() for folder in (home, share) for path in folder.iterdir() if path.is_file()}


def expect_refusal(*arguments, naming):
    code, page, message = run(*arguments)
    assert (code, page) == (1, ""), (arguments, code)
    for words in [str(naming), "a link leads out of the working folder", "real path"]:
        assert words in message, (arguments, message)


for folder in (home, share):
    folder.mkdir()
    (folder / "mine.json").write_text(json.dumps({"kind": "sketch", **METHANE}))
    (folder / "ex.json").write_text(json.dumps({"kind": "exercise", "title": "Quiz", "targets": METHANE}))
(home / "class").symlink_to("../share")
before = files()

expect_refusal("--exercise", "class/ex.json", "--print", naming="class/ex.json")
expect_refusal("class/mine.json", naming="class/mine.json")
assert "<h1>Quiz</h1>" in run("--exercise", "../share/ex.json", "--print")[1]
missing = "can't open the exercise: \"nope.json\": no such file or folder"
assert run("--exercise", "nope.json", "--print") == (1, "", missing)
assert files() == before

# Every way of reaching the other folder by a link is refused alike, however the path is spelled.
(home / "sub").mkdir()
links = {"absolute": share, "again": "class", "sub/up": "../../share", "sub/home": "..", "parent": ".."}
for name, target in {**links, "lost": "../nowhere"}.items():
    (home / name).symlink_to(target)
for name, option in [("mine.json", []), ("ex.json", ["--exercise"])]:
    (home / f"their-{name}").symlink_to(f"../share/{name}")
    folders = ["class", "absolute", "again", "sub/up", "sub/home/class", "parent/share", "lost", "sub/../class"]
    for path in [f"{folder}/{name}" for folder in folders] + [f"their-{name}"]:
        for spelling in [path, f"./{path}", f"../home/{path}", home / path]:
            expect_refusal(*option, spelling, "--print", naming=spelling)
            expect_refusal(*option, spelling, naming=spelling)

    # A link that ends up in the working folder is followed, and so is one that isn't in it.
    (home / f"own-{name}").symlink_to(home / name)
    (share / f"linked-{name}").symlink_to(name)
    for path in [f"own-{name}", f"sub/home/{name}", f"../share/linked-{name}"]:
        assert "#1 CH₄" in run(*option, path, "--print")[1], path

(home / "sketch.json").symlink_to("../share/mine.json")
expect_refusal("--print", naming="sketch.json")
assert all(path.read_bytes() == contents for path, contents in before.items())

# Other failures keep their messages, even through a link.
(home / "loop").symlink_to("loop")
for path, reason in [("loop", "is invalid"), ("sub/home/nope.json", "no such file"), ("sub/home", "folder")]:
    code, _, message = run("--exercise", path, "--print")
    assert code == 1 and reason in message and "link" not in message, message
