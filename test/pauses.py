#!/usr/bin/env python3
# Pauses the built command with real signals and a real terminal.
import signal
import sys
import time

sys.dont_write_bytecode = True
from bench import CTRL_C, CTRL_S, RECORD, run_side_by_side


def hold_output_during_first_dose(bench, options):
    bench.start_until(lambda path: path == "/doses", lambda: bench.press(CTRL_S), *options)


def ctrl_c_after_ctrl_s(bench, options):
    hold_output_during_first_dose(bench, options)
    time.sleep(6)
    bench.press(CTRL_C)
    exit_code, shown = bench.outcome()
    assert bench.doses == [400] and exit_code == -signal.SIGINT, (bench.doses, shown)
    assert "white 800 800 400 -400" in shown, shown


def signal_while_suspended(bench, stop, seconds, options):
    # A run reads the scale once as it starts, and three times to weigh the empty container.
    bench.start_until(lambda _path: bench.readings == 4, bench.suspend, *options)
    time.sleep(seconds)
    bench.process.send_signal(stop)
    bench.go_on()
    exit_code, shown = bench.outcome()
    assert bench.doses == [] and exit_code == -stop, (bench.doses, shown)


def ignored_signal(bench, stop):
    bench.on_signal = signal.SIG_IGN  # as after nohup, or a script's &
    bench.start_until(lambda path: path == "/doses", lambda: bench.process.send_signal(stop))
    bench.expect_usual_batch()


cases = [(ignored_signal, signal.SIGINT), (ignored_signal, signal.SIGHUP)]
for options in (), RECORD:
    cases.append((ctrl_c_after_ctrl_s, options))
    for stop in signal.SIGINT, signal.SIGTERM, signal.SIGHUP:
        cases += [(signal_while_suspended, stop, seconds, options) for seconds in (1, 10)]

run_side_by_side(cases)
