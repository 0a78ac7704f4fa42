# Serves a folder as the site, and runs the built program against it.
import http.server
import os
import subprocess
import threading


class LocalSite:
    def __init__(self, folder):
        statuses = self.statuses = []  # of each GET
        heads = self.heads = []  # the path of each HEAD

        class Handler(http.server.SimpleHTTPRequestHandler):
            def __init__(self, *args):
                super().__init__(*args, directory=folder)

            def log_request(self, code="-", size="-"):
                if self.command == "HEAD":
                    heads.append(self.path)
                else:
                    statuses.append(int(code))

            def log_message(self, *args):
                pass

        http.server.ThreadingHTTPServer.request_queue_size = 64
        server = http.server.ThreadingHTTPServer(("127.0.0.1", int(os.environ["PORT"])), Handler)
        threading.Thread(target=server.serve_forever, daemon=True).start()
        self.url = f"http://127.0.0.1:{server.server_port}"

    def check(self, *args):
        self.statuses.clear()
        self.heads.clear()
        command = [os.environ["PROGRAM"], self.url, *args]
        return subprocess.run(command, capture_output=True, encoding="utf-8", timeout=300)
