"""What the scripts beside this share: the built server, and a player's connection to it.

It has no #! line, so `stet test --scripts` doesn't run it as a script.
"""
import asyncio
import os
import resource
import socket
import subprocess

ADDRESS = ("127.0.0.1", int(os.environ["PORT"]))
BAD_PIN_REFUSAL = "! Name a mark from 1 to 59, as in: pin 30\n"


def run_with_server(play, seconds):
    """Starts the server, gives `play` that long, and then expects the server to stop cleanly."""
    _, most_files = resource.getrlimit(resource.RLIMIT_NOFILE)
    resource.setrlimit(resource.RLIMIT_NOFILE, (min(most_files, 8192), most_files))
    command = [os.environ["PROGRAM"], "--listen", "%s:%d" % ADDRESS]
    with subprocess.Popen(command, stdout=subprocess.PIPE) as server:
        try:
            assert server.stdout.readline().startswith(b"listening on")
            asyncio.run(asyncio.wait_for(play(), seconds))
        finally:
            server.terminate()
        assert server.wait(10) == 0


class Player:
    """One connection. It uses a plain socket, since a stream would read ahead of a slow player."""

    def __init__(self, name, bytes_a_second=None, receive_buffer=None):
        self.name, self.bytes_a_second, self.unread = name, bytes_a_second, b""
        self.socket = socket.socket()
        if receive_buffer:
            self.socket.setsockopt(socket.SOL_SOCKET, socket.SO_RCVBUF, receive_buffer)
        self.socket.setsockopt(socket.IPPROTO_TCP, socket.TCP_NODELAY, 1)
        self.socket.connect(ADDRESS)
        self.socket.setblocking(False)

    async def join(self, room):
        assert f"{self.name} joins." in await self.ask(f"join {self.name} {room}")
        return self

    async def send(self, line):
        await asyncio.get_running_loop().sock_sendall(self.socket, f"{line}\n".encode())

    async def ask(self, line):
        """Returns all that's arrived by the end of the reply.

        A reply has no end of its own, so this marks it with a bad `pin`, which changes nothing.
        """
        await self.send(f"{line}\npin")
        return (await self.read_until(BAD_PIN_REFUSAL)).removesuffix(BAD_PIN_REFUSAL)

    async def read_until(self, end):
        while end.encode() not in self.unread:
            assert await self._receive(), f"{self.name} was dropped: {self.unread[-60:]}"
        heard, self.unread = self.unread.split(end.encode(), 1)
        return heard.decode() + end

    async def read_until_closed(self):
        while await self._receive():
            pass
        return self.unread.decode()

    async def _receive(self):
        """Returns False if the server has closed the connection."""
        piece = await asyncio.get_running_loop().sock_recv(self.socket, 4096)
        self.unread += piece
        # Even a player who isn't slow lets the others have a turn.
        await asyncio.sleep(len(piece) / self.bytes_a_second if self.bytes_a_second else 0)
        return piece != b""

    def close(self):
        self.socket.close()
