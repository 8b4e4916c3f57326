"""A mail relay on the loopback address, which keeps what it's sent."""
import contextlib, email, email.policy, os, socketserver, threading

PORT = int(os.environ["PORT"]) + 1

# A server with these settings sends its mail here, so its relay is down unless `relay` is running.
MAIL = {"SMTP": f"127.0.0.1:{PORT}", "MAIL_FROM": "app@example.com", "SITE_URL": "https://app.example"}


class Session(socketserver.StreamRequestHandler):
    def reply(self, line):
        self.wfile.write(f"{line}\r\n".encode())

    def handle(self):
        self.reply("220 ready")
        readers = []
        for line in self.rfile:
            verb = line[:4].upper()
            if verb == b"RCPT":
                reader = line.decode().split("<")[1].split(">")[0]
                if reader in self.server.refused:
                    self.reply("550 5.1.1 no such user")
                    continue
                readers.append(reader)
            elif verb == b"DATA" and not readers:
                self.reply("554 no readers")
                continue
            elif verb == b"DATA":
                self.reply("354 go on")
                data = b"".join(iter(self.rfile.__next__, b".\r\n"))
                message = email.message_from_bytes(data, policy=email.policy.default)
                self.server.mails.append((readers, message))
            elif verb == b"QUIT":
                return
            self.reply("250 ok")


class Relay(socketserver.ThreadingTCPServer):
    allow_reuse_address = daemon_threads = True
    request_queue_size = 64


@contextlib.contextmanager
def relay(refused=()):
    """Gives a list that gains each mail, as its envelope's readers and its message."""
    with Relay(("127.0.0.1", PORT), Session) as running:
        running.mails, running.refused = [], refused
        threading.Thread(target=running.serve_forever).start()
        try:
            yield running.mails
        finally:
            running.shutdown()
