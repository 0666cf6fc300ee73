#!/usr/bin/env python3
# Runs the built command, $PROGRAM, against the practice rig over real sockets.
import json
import os
import pathlib
import subprocess
import sys

sys.dont_write_bytecode = True
sys.path.insert(0, str(pathlib.Path(__file__).resolve().parent.parent / "examples"))
from practice_rig import Rig

TONNE = 1_000_000_000
port = int(os.environ["PORT"])


def start(rig, container_mg, ingredients, *options):
    keys = ("pigment", "mg", "tolerance_mg")
    ingredients = [dict(zip(keys, ingredient)) for ingredient in ingredients]
    recipe = {"name": "Trial", "container_mg": container_mg, "ingredients": ingredients}
    pathlib.Path("recipe.json").write_text(json.dumps(recipe))
    url = f"http://127.0.0.1:{rig.server_port}"
    return subprocess.Popen(
        [os.environ["PROGRAM"], "recipe.json", "--grace", "200ms", *options],
        env={**os.environ, "DISPENSER_URL": url, "SCALE_URL": url},
        stdout=subprocess.PIPE,
        stderr=subprocess.PIPE,
        text=True,
    )


def outcome(process):
    try:
        stdout, stderr = process.communicate(timeout=120)
    finally:
        process.kill()
    return subprocess.CompletedProcess(process.args, process.returncode, stdout, stderr)


def dispense(*arguments):
    return outcome(start(*arguments))


# The largest container, with an unanswered dose and a rescue.
rig = Rig(port, {"white": TONNE, "black": TONNE})
ingredients = [("white", 900_000_000, 200_000_000), ("black", 9_090_910, 100_000)]
run = dispense(rig, TONNE, ingredients)
assert run.returncode == 0, run
assert "went unanswered" in run.stderr and "black: overshot" in run.stderr, run
printed = {line.split()[0]: int(line.split()[3]) for line in run.stdout.splitlines()[2:]}
assert printed == {**rig.poured, "total": sum(rig.poured.values())}, (run, rig.poured)

# A second run finds the container full, and adds nothing.
doses = rig.doses
run = dispense(rig, TONNE, ingredients)
assert run.returncode == 3 and "zero it" in run.stderr and rig.doses == doses, run

# A very long recipe is checked to its last line before anything is poured.
pigments = [f"pigment {n}" for n in range(100_000)]
rig = Rig(port + 1, dict.fromkeys(pigments[:-1], 100))
run = dispense(rig, TONNE, [(pigment, 100, 10) for pigment in pigments])
assert run.returncode == 3 and "no canister of pigment 99999" in run.stderr and rig.doses == 0, run

# The same recipe stops after one dose if that leaves the canister and never reaches the scale.
rig = Rig(port + 2, dict.fromkeys(pigments, TONNE))
rig.pour = lambda pigment, _mg: rig.canisters.update({pigment: -TONNE})
run = dispense(rig, TONNE, [(pigment, 100, 10) for pigment in pigments])
assert run.returncode == 4 and len(run.stdout.splitlines()) == len(pigments) + 3, run.stderr
assert f"0 mg to pigment 0, but its canister fell by {TONNE} mg" in run.stderr, run.stderr

# A record that can't be written keeps the first dose from being sent.
rig = Rig(port + 3, dict.fromkeys(pigments, TONNE))
run = dispense(rig, TONNE, [(pigments[0], 100, 10)], "--record", "records/long.rec")
assert run.returncode == 3 and "records/long.rec" in run.stderr and rig.doses == 0, run


def pour_and_kill(pigment, mg):
    process.kill()
    Rig.pour(rig, pigment, mg)


# The long recipe is killed during its first dose. The resume credits that, and its own dose strays.
os.mkdir("records")
long_batch = (rig, TONNE, [(pigment, 100, 10) for pigment in pigments], "--record", "records/long.rec")
rig.pour = pour_and_kill
process = start(*long_batch)
assert outcome(process).returncode == -9

rig.pour = lambda _pigment, mg: Rig.pour(rig, pigments[-1], mg)
run = dispense(*long_batch, "--resume")
assert run.returncode == 4 and "pigment 99999 was poured during" in run.stderr, run.stderr
assert run.stdout.splitlines()[2].split() == ["pigment", "0", "100", "100", "50", "-50"]
again = dispense(*long_batch, "--resume")
assert again.returncode == 4 and again.stdout == run.stdout and rig.doses == 2, again.stderr
assert os.listdir("records") == ["long.rec"]

# The largest --finish fills the largest container exactly, though its second dose is cut short.
rig = Rig(port + 4, {"white": TONNE, "green": TONNE})
ingredients = [("white", TONNE - 1_000_000, TONNE - 1_000_001), ("green", 1_000_000, 1000)]
run = dispense(rig, TONNE, ingredients, "--finish", "1000")
assert run.returncode == 0 and rig.doses == 3, run
assert rig.poured == {"white": TONNE - 1_000_000, "green": 1_000_000}, (run, rig.poured)
