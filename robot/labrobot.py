"""A stand-in for the lab robot's library. It moves no real trays, and makes its counts up.

The robot's folder may have a setup.json, with any of the keys in DEFAULT_SETUP. What's on the
shelves is kept in state.json, so that it outlasts a crash, and each move is added to moves.log.
"""
import json
import os
import random
from datetime import datetime, timedelta, timezone
from pathlib import Path

DEFAULT_SETUP = {
    "chambers": {"A": {"temperature": 20, "shelves": 8}, "B": {"temperature": 25, "shelves": 8}},
    # For a rehearsal, a clock that begins at "start", and moves on each time that it's read.
    "clock": None,  # {"start": "2027-03-01T09:00:00Z", "step_hours": 6}
    # The seedlings to report for a tray, in place of random ones.
    "counts": {},  # {"oat/1": [90, 92, 88, 91]}
    # The moves to crash after, before it has answered. The first is number 1.
    "crash_after": [],
    # The calls to crash at the start of. Connecting is a call too, so it's number 1.
    "crash_at_call": [],
}


class RobotError(Exception):
    pass


def connect(folder):
    return Connection(Path(folder))


def _read_json(path, if_missing):
    try:
        return json.loads(path.read_text(encoding="utf-8"))
    except FileNotFoundError:
        return if_missing


def _grow(tray, replicates, seeds, days):
    """Returns the seedlings so far. Each seed of a tray has the same fate at every count."""
    lot = tray.rpartition("/")[0]
    viability = random.Random(lot).uniform(0.6, 0.98)
    rng = random.Random(tray)

    def has_sprouted():
        return rng.random() < viability and rng.triangular(1, 7, 3) <= days

    return [sum(has_sprouted() for _ in range(seeds)) for _ in range(replicates)]


class Connection:
    def __init__(self, folder):
        self._folder = folder
        self._setup = DEFAULT_SETUP | _read_json(folder / "setup.json", {})
        self._state = _read_json(folder / "state.json", {"trays": {}, "steps": 0, "moves": 0})
        self._trays = self._state["trays"]
        self._temperatures = {
            f"{name}{number}": chamber["temperature"]
            for name, chamber in self._setup["chambers"].items()
            for number in range(1, chamber["shelves"] + 1)
        }
        self._called()

    def now(self):
        self._called()
        if self._setup["clock"]:
            self._state["steps"] += 1
            self._save()
        return self._time()

    def shelves(self):
        """Returns each shelf's name, its temperature, and its tray or None."""
        self._called()
        holders = {found["shelf"]: tray for tray, found in self._trays.items()}
        return [(name, degrees, holders.get(name)) for name, degrees in self._temperatures.items()]

    def held_trays(self):
        """Returns every tray that's in a chamber, even one that's no longer in setup.json."""
        self._called()
        return list(self._trays)

    def place(self, tray, shelf, replicates, seeds):
        """Returns when the tray was put on the shelf, which it may be on already."""
        self._called()
        if tray not in self._trays:
            if shelf not in self._temperatures:
                raise RobotError(f"there's no shelf {shelf}")
            if any(other["shelf"] == shelf for other in self._trays.values()):
                raise RobotError(f"shelf {shelf} is occupied")
            at = self._time().isoformat()
            self._trays[tray] = {"shelf": shelf, "at": at, "replicates": replicates, "seeds": seeds}
            self._moved("place", tray, shelf)

        found = self._trays[tray]
        if found["shelf"] != shelf:
            raise RobotError(f"{tray} is already on {found['shelf']}")
        return datetime.fromisoformat(found["at"])

    def photograph(self, tray):
        """Returns the time, and the number of seedlings in each replicate."""
        self._called()
        if tray not in self._trays:
            raise RobotError(f"{tray} isn't in any chamber")
        found, now = self._trays[tray], self._time()
        days = (now - datetime.fromisoformat(found["at"])) / timedelta(days=1)
        self._moved("photograph", tray, found["shelf"])
        fixed = self._setup["counts"].get(tray)
        return now, fixed or _grow(tray, found["replicates"], found["seeds"], days)

    def remove(self, tray):
        """Takes the tray out, if it's still there."""
        self._called()
        if found := self._trays.pop(tray, None):
            self._moved("remove", tray, found["shelf"])

    def _time(self):
        clock = self._setup["clock"]
        if not clock:
            return datetime.now(timezone.utc)
        hours = clock["step_hours"] * max(self._state["steps"] - 1, 0)
        return datetime.fromisoformat(clock["start"]) + timedelta(hours=hours)

    def _called(self):
        if self._setup["crash_at_call"]:
            self._state["calls"] = self._state.get("calls", 0) + 1
            self._save()
            if self._state["calls"] in self._setup["crash_at_call"]:
                os._exit(70)

    def _moved(self, action, tray, shelf):
        self._state["moves"] += 1
        self._save()
        with open(self._folder / "moves.log", "a", encoding="utf-8") as log:
            log.write(f"{self._time().isoformat()} {action} {shelf} {tray}\n")
        if self._state["moves"] in self._setup["crash_after"]:
            os._exit(70)

    def _save(self):
        new = self._folder / "state.new"
        new.write_text(json.dumps(self._state), encoding="utf-8")
        os.replace(new, self._folder / "state.json")
