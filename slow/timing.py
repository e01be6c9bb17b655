"""Times requests for the scripts in this folder, from the client's side."""
import contextlib
import time

slowest = {}


@contextlib.contextmanager
def timed(name):
    """Keeps the longest time that a block of this name has taken."""
    began = time.monotonic()
    yield
    slowest[name] = max(slowest.get(name, 0), time.monotonic() - began)


def report(title):
    """Prints the times since the last report."""
    print(f"{title}: " + "; ".join(f"{name} {seconds:.2f} s" for name, seconds in slowest.items()), flush=True)
    slowest.clear()


def carry_everything(clerk, meeting):
    """Times each vote on the way to the meeting's end. Nothing may fall."""
    for vote in clerk.call("GET", f"{meeting}/order")["votes"]:
        with timed("question and vote"):
            assert clerk.vote(meeting, vote["number"], "carried")["fell"] == []
