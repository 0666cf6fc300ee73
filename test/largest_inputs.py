#!/usr/bin/env python3
# Runs the built command on the heaviest and the longest recipes, against the practice rig.
import os
import pathlib
import signal
import sys

sys.dont_write_bytecode = True
sys.path.insert(0, str(pathlib.Path(__file__).resolve().parent.parent / "examples"))
from bench import run_side_by_side
from practice_rig import Rig

TONNE = 1_000_000_000
PIGMENTS = [f"pigment {n}" for n in range(100_000)]
LONG_RECIPE = [(pigment, 100, 10) for pigment in PIGMENTS]
RECORD_IN_FOLDER = ("--record", "records/long.rec")


def prepare(bench, parts, canisters=None):
    """Returns the bench's new rig, which has a tonne of each pigment unless `canisters` is given."""
    bench.write_recipe(TONNE, parts)
    bench.pipes_table = True
    bench.devices = Rig(0, canisters or {pigment: TONNE for pigment, _, _ in parts})
    return bench.devices


def largest_container_with_lost_reply_and_rescue(bench):
    rig = prepare(bench, [("white", 900_000_000, 200_000_000), ("black", 9_090_910, 100_000)])
    exit_code, shown = bench.run()
    assert exit_code == 0 and "went unanswered" in shown and "black: overshot" in shown, shown
    printed = {line.split()[0]: int(line.split()[3]) for line in bench.table.splitlines()[2:]}
    assert printed == {**rig.poured, "total": sum(rig.poured.values())}, (bench.table, rig.poured)

    # A second run finds the container full, and adds nothing.
    doses = rig.doses
    exit_code, shown = bench.run()
    assert exit_code == 3 and "zero it" in shown and rig.doses == doses, shown


def largest_finish_fills_container_exactly(bench):
    white_mg = TONNE - 1_000_000
    rig = prepare(bench, [("white", white_mg, white_mg - 1), ("green", 1_000_000, 1000)])
    exit_code, shown = bench.run("--finish", "1000")
    assert exit_code == 0 and rig.doses == 3, shown  # The rig cuts its second dose short.
    assert rig.poured == {"white": white_mg, "green": 1_000_000}, (shown, rig.poured)


def long_recipe_is_checked_to_its_last_line(bench):
    rig = prepare(bench, LONG_RECIPE, dict.fromkeys(PIGMENTS[:-1], 100))
    exit_code, shown = bench.run()
    assert exit_code == 3 and "no canister of pigment 99999" in shown and rig.doses == 0, shown


def long_recipe_stops_when_a_dose_misses_the_scale(bench):
    rig = prepare(bench, LONG_RECIPE)
    rig.pour = lambda pigment, _mg: rig.canisters.update({pigment: -TONNE})
    exit_code, shown = bench.run()
    assert exit_code == 4 and len(bench.table.splitlines()) == len(PIGMENTS) + 3, shown
    assert f"0 mg to pigment 0, but its canister fell by {TONNE} mg" in shown, shown


def record_in_missing_folder(bench):
    rig = prepare(bench, LONG_RECIPE[:1], dict.fromkeys(PIGMENTS, TONNE))
    exit_code, shown = bench.run(*RECORD_IN_FOLDER)
    assert exit_code == 3 and "records/long.rec" in shown and rig.doses == 0, shown


def long_recipe_is_killed_and_resumed(bench):
    rig = prepare(bench, LONG_RECIPE)
    (bench.folder / "records").mkdir()

    def pour_and_kill(pigment, mg):
        bench.process.kill()
        Rig.pour(rig, pigment, mg)

    rig.pour = pour_and_kill
    exit_code, shown = bench.run(*RECORD_IN_FOLDER)
    assert exit_code == -signal.SIGKILL, shown

    # The resume credits that dose, and its own dose strays.
    rig.pour = lambda _pigment, mg: Rig.pour(rig, PIGMENTS[-1], mg)
    exit_code, shown = bench.run(*RECORD_IN_FOLDER, "--resume")
    table = bench.table
    assert exit_code == 4 and "pigment 99999 was poured during" in shown, shown
    assert table.splitlines()[2].split() == ["pigment", "0", "100", "100", "50", "-50"]

    exit_code, shown = bench.run(*RECORD_IN_FOLDER, "--resume")
    assert exit_code == 4 and bench.table == table and rig.doses == 2, shown
    assert os.listdir(bench.folder / "records") == ["long.rec"]


cases = [
    (largest_container_with_lost_reply_and_rescue,),
    (largest_finish_fills_container_exactly,),
    (long_recipe_is_checked_to_its_last_line,),
    (long_recipe_stops_when_a_dose_misses_the_scale,),
    (record_in_missing_folder,),
    (long_recipe_is_killed_and_resumed,),
]

run_side_by_side(cases)
