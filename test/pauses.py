#!/usr/bin/env python3
# Pauses the built command with real signals and a real terminal.
import signal
import sys
import time

sys.dont_write_bytecode = True
from bench import CTRL_C, CTRL_Q, CTRL_S, RECORD, WHITE, run_side_by_side


def hold_output_during_first_dose(bench, options):
    bench.start_until(lambda path: path == "/doses", lambda: bench.press(CTRL_S), *options)


def ctrl_c_after_ctrl_s(bench, options):
    hold_output_during_first_dose(bench, options)
    time.sleep(6)
    bench.press(CTRL_C)
    exit_code, shown = bench.outcome()
    assert bench.doses == [400] and exit_code == -signal.SIGINT, (bench.doses, shown)
    assert "white 800 800 400 -400" in shown, shown


def signal_while_suspended(bench, stop, seconds, options):
    # A run reads the scale once as it starts, and three times to weigh the empty container.
    bench.start_until(lambda _path: bench.readings == 4, bench.suspend, *options)
    time.sleep(seconds)
    bench.process.send_signal(stop)
    bench.go_on()
    exit_code, shown = bench.outcome()
    assert bench.doses == [] and exit_code == -stop, (bench.doses, shown)


def ignored_signal(bench, stop):
    bench.on_signal = signal.SIG_IGN  # as after nohup, or a script's &
    bench.start_until(lambda path: path == "/doses", lambda: bench.process.send_signal(stop))
    bench.expect_usual_batch()


def hold_output_and_meddle(bench, options, lifted_mg=0, white_mg=9600):
    hold_output_during_first_dose(bench, options)
    time.sleep(15)
    assert bench.readings == 3  # The dose has been weighed.
    bench.weight_mg -= lifted_mg
    bench.canisters["white"] = white_mg
    time.sleep(5)
    bench.press(CTRL_Q)


def container_taken_off(bench, options):
    hold_output_and_meddle(bench, options, lifted_mg=5000)
    exit_code, shown = bench.outcome()
    assert bench.doses == [400] and exit_code == 4, (bench.doses, shown)
    assert "white 800 800 400 -400 unexplained -5000 total 800 800 -4600" in shown, shown
    if options == RECORD:
        bench.weight_mg = 400
        bench.start(*RECORD, "--resume")
        bench.expect_usual_batch()


def nothing_touched(bench, options):
    hold_output_and_meddle(bench, options)
    bench.expect_usual_batch()


def canister_changed(bench, options):
    hold_output_and_meddle(bench, options, white_mg=100)
    exit_code, shown = bench.outcome()
    assert bench.doses == [400] and exit_code == 1, (bench.doses, shown)
    assert "of white, but the dispenser has 100 mg left" in shown, shown


def rescue_after_canister_changed(bench):
    bench.write_recipe(10_000, [WHITE, ("red", 100, 10)])

    def overshoot():
        bench.press(CTRL_S)
        bench.weight_mg += 600
        bench.canisters["white"] -= 600

    bench.start_until(lambda path: path == "/doses", overshoot)
    time.sleep(15)
    bench.canisters["red"] = 100
    bench.press(CTRL_Q)
    exit_code, shown = bench.outcome()
    assert bench.doses == [400] and exit_code == 1 and "batch grows" not in shown, (bench.doses, shown)


def suspended_for_longer_than_patience(bench, path):
    bench.start_until(lambda asked: bench.doses and asked == path, bench.suspend, "--patience", "5s")
    time.sleep(8)
    bench.go_on()
    bench.expect_usual_batch()


cases = [(ignored_signal, signal.SIGINT), (ignored_signal, signal.SIGHUP)]
cases += [(suspended_for_longer_than_patience, path) for path in ("/status", "/reading")]
cases.append((rescue_after_canister_changed,))
for options in (), RECORD:
    for case in ctrl_c_after_ctrl_s, container_taken_off, nothing_touched, canister_changed:
        cases.append((case, options))
    for stop in signal.SIGINT, signal.SIGTERM, signal.SIGHUP:
        cases += [(signal_while_suspended, stop, seconds, options) for seconds in (1, 10)]

run_side_by_side(cases)
