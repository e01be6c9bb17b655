"""Starts the built server, and writes the requests that the scripts here and in slow/ send it."""
import contextlib
import json
import os
import subprocess
import time
import urllib.error
import urllib.request

CLERK = "a token for the scripts' clerk"
PORT = int(os.environ["PORT"])


@contextlib.contextmanager
def server(port=PORT):
    """Yields its first clerk."""
    settings = dict(os.environ, ADMIN_TOKEN=CLERK, PORT=str(port))
    process = subprocess.Popen([os.environ["PROGRAM"]], env=settings)
    try:
        client = Client(port, CLERK)
        for _ in range(600):
            assert process.poll() is None, "the server stopped"
            with contextlib.suppress(OSError):
                urllib.request.urlopen(f"http://127.0.0.1:{port}/healthz")
                break
            time.sleep(0.1)
        yield client
    finally:
        process.terminate()
        process.wait()


class Client:
    def __init__(self, port=PORT, token=None):
        self.port, self.token = port, token

    def send(self, method, path, body=None):
        """Returns the status and the reply's JSON. A body of bytes is sent as it is."""
        headers = {"content-type": "application/json"}
        if self.token:
            headers["authorization"] = f"Bearer {self.token}"
        data = body if body is None or isinstance(body, bytes) else json.dumps(body).encode()
        request = urllib.request.Request(f"http://127.0.0.1:{self.port}{path}", data, headers, method=method)
        try:
            reply = urllib.request.urlopen(request, timeout=60)
        except urllib.error.HTTPError as refusal:
            reply = refusal
        return reply.status, json.loads(reply.read() or "null")

    def call(self, method, path, body=None):
        status, reply = self.send(method, path, body)
        assert status < 300, (method, path, status, reply)
        return reply

    def add_member(self, name):
        account = self.call("POST", "/accounts", {"name": name, "role": "member"})["id"]
        return Client(self.port, self.call("POST", f"/accounts/{account}/token")["token"])

    def new_meeting(self):
        """Returns its path."""
        return f"/meetings/{self.call('POST', '/meetings', {'title': 'Budget'})['id']}"

    def vote(self, meeting, number, result):
        self.call("PUT", f"{meeting}/question", {"proposal": number})
        return self.call("POST", f"{meeting}/votes", {"proposal": number, "result": result})


public = Client()


def adding(clauses, text):
    return [{"action": "add", "clause": str(clause), "text": text} for clause in clauses]


def replacing(clauses, text):
    return [{"action": "replace", "clause": str(clause), "text": text} for clause in clauses]


def amendment(changes, title="A", **links):
    return {"title": title, "changes": changes, **links}
