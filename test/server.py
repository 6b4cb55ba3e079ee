"""Starts the built server, and calls it, for the scripts beside this file."""
import http.client
import os
import pathlib
import subprocess
import threading


def token_of(name):
    return f"{name}-0123456789abcdef"


class Server:
    """`roles` has the names for each of PUBLISHER, EDGE and OPERATOR. With `keeps_connections`, each
    thread sends all its requests on one connection, so it has to read every reply, and not idle."""

    def __init__(self, port, roles, timeout, keeps_connections=False):
        self.port, self.roles, self.timeout, self.keeps_connections = port, roles, timeout, keeps_connections
        self.data, self.log = pathlib.Path(f"data{port}"), pathlib.Path(f"{port}.log")
        self.process = None

    def start(self, memory_mib=None):
        """Kills it first, if it's running."""
        self.kill()
        settings = {"PORT": str(self.port), "DATA": str(self.data)}
        if memory_mib:
            settings["STET_MEMORY"] = f"{memory_mib}M"
        for role, names in self.roles.items():
            settings[f"{role}_TOKENS"] = ",".join(f"{name}:{token_of(name)}" for name in names)
        with self.log.open("a") as log:
            self.process = subprocess.Popen(
                [os.environ["PROGRAM"]], env=os.environ | settings, stdout=subprocess.PIPE, stderr=log)
        assert self.process.stdout.readline(), "the server didn't start"
        self.thread = threading.local()

    def kill(self):
        if self.process:
            self.process.kill()
            self.process.wait()

    def stop(self):
        self.process.terminate()
        assert self.process.wait(30) == 0

    def send(self, name, method, path, body=None, headers={}):
        """Returns the reply, whose body is still to be read."""
        if not (self.keeps_connections and hasattr(self.thread, "connection")):
            self.thread.connection = http.client.HTTPConnection("127.0.0.1", self.port, timeout=self.timeout)
        usual = {"authorization": f"Bearer {token_of(name)}", "content-type": "application/json"}
        self.thread.connection.request(method, path, body, usual | headers)
        return self.thread.connection.getresponse()

    def expect(self, status, name, method, path, body=None, headers={}):
        """Returns the body of the reply, which has to have this status."""
        reply = self.send(name, method, path, body, headers)
        text = reply.read()
        assert reply.status == status, (method, path, reply.status, text)
        return text
