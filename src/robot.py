"""Answers robot.stet with the lab robot's library."""
import threading
from contextlib import contextmanager
from decimal import Decimal
from numbers import Real

import labrobot
from stet import Listing, Photograph


def _number(reading):
    """Returns a float or None, since one value of any other type would spoil the whole list."""
    if isinstance(reading, bool) or not isinstance(reading, (Real, Decimal)):
        return None
    try:
        return float(reading)
    except (OverflowError, ValueError):
        return None


class Session:
    def __init__(self, folder):
        self._folder = folder
        self._connection = None
        self._lock = threading.Lock()

    @staticmethod
    def open(folder):
        return Session(folder)

    @contextmanager
    def _robot(self):
        # A call that has timed out may still be running. Later ones fail instead of queueing behind
        # it, since they would then move trays long after their callers had given up.
        if not self._lock.acquire(blocking=False):
            raise RuntimeError("the robot is still busy with an earlier call")
        try:
            if self._connection is None:
                self._connection = labrobot.connect(self._folder)
            yield self._connection
        finally:
            self._lock.release()

    def connect(self):
        with self._robot():
            pass

    def now(self):
        with self._robot() as robot:
            return robot.now()

    def shelves(self):
        with self._robot() as robot:
            return [Listing(name, _number(value), tray) for name, value, tray in robot.shelves()]

    def held_trays(self):
        with self._robot() as robot:
            return robot.held_trays()

    def place(self, tray, shelf, replicates, seeds):
        with self._robot() as robot:
            return robot.place(tray, shelf, replicates, seeds)

    def count(self, tray, _replicates, _seeds):
        with self._robot() as robot:
            at, seedlings = robot.photograph(tray)
            return Photograph(at, seedlings)

    def remove(self, tray):
        with self._robot() as robot:
            robot.remove(tray)
