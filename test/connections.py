#!/usr/bin/env python3
# Runs the built command against devices that handle their connections in simple ways.
import sys

sys.dont_write_bytecode = True
from bench import RECORD, run_side_by_side


def closes_without_saying_so(bench, seconds, options):
    bench.closes_after = seconds
    bench.start(*options)
    bench.expect_usual_batch()


def serves_one_connection_at_a_time(bench):
    bench.process_request = bench.process_request_thread  # in the thread that accepts them
    bench.start()
    bench.expect_usual_batch()


cases = [(serves_one_connection_at_a_time,)]
for options in (), RECORD:
    cases += [(closes_without_saying_so, seconds, options) for seconds in (0, 0.001, 0.01, 0.1)]

run_side_by_side(cases)
