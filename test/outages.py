#!/usr/bin/env python3
"""Takes the built server's database away and brings it back, by a proxy between the two."""
import concurrent.futures
import contextlib
import os
import socket
import sys
import threading
import time
import urllib.error
import urllib.parse
import urllib.request

sys.dont_write_bytecode = True
from harness import call, run, save_build


class Proxy:
    def __init__(self, database):
        self.database, self.port, self.sockets = database, 0, []
        self.silence = threading.Event()
        self.listen()

    def listen(self):
        self.listener = socket.create_server(("127.0.0.1", self.port))
        self.port = self.listener.getsockname()[1]
        threading.Thread(target=self.accept, args=[self.listener], daemon=True).start()

    def accept(self, listener):
        with contextlib.suppress(OSError):
            while True:
                ends = [listener.accept()[0], socket.create_connection(self.database)]
                self.sockets += ends
                for source, target in (ends, ends[::-1]):
                    threading.Thread(target=self.relay, args=[source, target, self.silence], daemon=True).start()

    def relay(self, source, target, silence):
        with contextlib.suppress(OSError):
            while data := source.recv(65536):
                if not silence.is_set():
                    target.sendall(data)
            target.shutdown(socket.SHUT_RDWR)

    def refuse(self):
        for end in [self.listener, *self.sockets]:
            with contextlib.suppress(OSError):
                end.shutdown(socket.SHUT_RDWR)
        self.listener.close()

    def go_silent(self):
        self.silence.set()

    def speak_again(self):
        """As after a failover, the connections that went silent stay so."""
        self.silence = threading.Event()


def health():
    try:
        return urllib.request.urlopen(os.environ["URL"] + "/healthz", timeout=7).status
    except urllib.error.HTTPError as refusal:
        return refusal.status


def outages():
    verdict = save_build([]) + "/verdict"
    for begin, end in [(proxy.refuse, proxy.listen), (proxy.go_silent, proxy.speak_again)]:
        # This leaves the server with many idle connections, which the outage spoils.
        with concurrent.futures.ThreadPoolExecutor(32) as callers:
            list(callers.map(lambda _: call("GET", verdict), range(100)))
        assert health() == 200
        begin()
        time.sleep(3)
        assert health() == 503
        end()
        time.sleep(10)
        assert health() == 200 and call("GET", verdict)["fits"]


url = urllib.parse.urlsplit(os.environ["DATABASE_URL"])
proxy = Proxy((url.hostname, url.port))
user = url.netloc.rpartition("@")[0]
os.environ["DATABASE_URL"] = url._replace(netloc=f"{user}@127.0.0.1:{proxy.port}").geturl()
run(outages)
