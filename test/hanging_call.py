#!/usr/bin/env python3
"""Tests the lock in src/robot.py, which gives the robot no other call while one is hanging.

The built program waits ten real minutes before it gives up on a call, so this loads that file by
itself, with a library that hangs until it's told to go on.
"""
import itertools
import runpy
import sys
import threading
import unittest
from pathlib import Path
from types import SimpleNamespace
from unittest.mock import Mock, patch

PATIENCE = 30  # Seconds. Only a failing test waits this long.

# Each of Session's calls to a connection, with its arguments.
CALLS = {
    "now": (),
    "shelves": (),
    "held_trays": (),
    "place": ("oat/1", "A1", 2, 100),
    "count": ("oat/1", 2, 100),
    "remove": ("oat/1",),
}

# A test passes the connection that it wants in place of the robot's folder.
sys.modules["labrobot"] = SimpleNamespace(connect=lambda connection: connection)
sys.modules["stet"] = SimpleNamespace(Listing=Mock(), Photograph=Mock())
Session = runpy.run_path(str(Path(__file__).resolve().parent.parent / "src/robot.py"))["Session"]


class Jammed(Exception):
    pass


class Connection:
    """Counts its calls, and runs `on_first_call` in the middle of the first."""

    def __init__(self, on_first_call):
        self.calls = 0
        self._on_first_call = on_first_call

    def _answer(self, answer):
        self.calls += 1
        if self.calls == 1:
            self._on_first_call()
        return answer

    def now(self):
        return self._answer(0)

    def shelves(self):
        return self._answer([])

    def held_trays(self):
        return self._answer([])

    def place(self, _tray, _shelf, _replicates, _seeds):
        return self._answer(0)

    def photograph(self, _tray):
        return self._answer((0, [90, 90]))

    def remove(self, _tray):
        return self._answer(None)


def call(session, name):
    getattr(session, name)(*CALLS[name])


class LockTest(unittest.TestCase):
    def test_every_call_is_listed(self):
        names = {name for name in vars(Session) if not name.startswith("_")}
        self.assertEqual(names, {"open", "connect", *CALLS})

    def test_a_call_is_refused_while_another_hangs(self):
        for first, second in itertools.product(CALLS, repeat=2):
            is_hanging, may_go_on = threading.Event(), threading.Event()
            connection = Connection(lambda: (is_hanging.set(), may_go_on.wait(PATIENCE)))
            session = Session(connection)
            hanging = threading.Thread(target=call, args=(session, first), daemon=True)
            hanging.start()
            self.assertTrue(is_hanging.wait(PATIENCE))

            # It's tried twice, since a refusal mustn't release the lock.
            for _ in range(2):
                with self.assertRaisesRegex(RuntimeError, "still busy", msg=(first, second)):
                    call(session, second)

            # The refused calls weren't queued, and the robot can be used again.
            may_go_on.set()
            hanging.join()
            self.assertEqual(connection.calls, 1)
            call(session, second)
            self.assertEqual(connection.calls, 2)

    def test_a_call_is_refused_while_connecting_hangs(self):
        is_hanging, may_go_on = threading.Event(), threading.Event()

        def hang(connection):
            is_hanging.set()
            may_go_on.wait(PATIENCE)
            return connection

        with patch("labrobot.connect", side_effect=hang) as connect:
            session = Session.open(Connection(lambda: None))
            connect.assert_not_called()
            hanging = threading.Thread(target=session.connect, daemon=True)
            hanging.start()
            self.assertTrue(is_hanging.wait(PATIENCE))
            for name in CALLS:
                self.assertRaisesRegex(RuntimeError, "still busy", call, session, name)

            # That one connection serves all of the later calls.
            may_go_on.set()
            hanging.join()
            for name in CALLS:
                call(session, name)
            connect.assert_called_once()

    def test_a_call_that_fails_leaves_the_robot_free(self):
        def jam():
            raise Jammed

        for name in CALLS:
            connection = Connection(jam)
            session = Session(connection)
            self.assertRaises(Jammed, call, session, name)
            call(session, name)
            self.assertEqual(connection.calls, 2)


unittest.main()
