"""Starts the built server for the scripts here, and calls it as the page would.

Their people create their own accounts, so the scripts need `anyone_may_join` to be on.
"""
import contextlib, http.client, json, os, re, subprocess, time, urllib.request
from concurrent.futures import ThreadPoolExecutor

URL = os.environ["URL"]
LARGEST_WORDING = {"title": "🔥" * 120, "notes": "🔥" * 4000}
LARGEST_COMMENT = "🔥" * 2000


class Refusal(Exception):
    """Its arguments are the reply's status and its body."""


class Person:
    """Someone who has just created an account."""

    def __init__(self, name):
        self.headers = {"Content-Type": "application/json", "Origin": URL}
        account = {"name": name, "email": f"{name}@example.com", "password": "a-long-password"}
        earlier = len(mailed_codes())
        self.call("account/join", **account, code=None)
        [code] = wait_for(lambda: mailed_codes()[earlier:])
        self.call("account/join", **account, code=code)

    def call(self, export, **arguments):
        connection = http.client.HTTPConnection(URL.removeprefix("http://"), timeout=60)
        with contextlib.closing(connection):
            connection.request("POST", f"/_calls/{export}", json.dumps(arguments), self.headers)
            reply = connection.getresponse()
            body = json.load(reply)
        if reply.status != 200:
            raise Refusal(reply.status, body)
        if cookie := reply.headers["Set-Cookie"]:
            self.headers["Cookie"] = cookie.split(";")[0]
        return body


class Task:
    """A task that `author` has just added."""

    def __init__(self, author, team_id, wording):
        self.team_id = team_id
        self.id = author.call("tasks/add", team_id=team_id, wording=wording)

    def act(self, person, export, **arguments):
        return person.call(export, team_id=self.team_id, id=self.id, **arguments)

    def finish(self, person):
        work = self.act(person, "tasks/one")["work"]
        self.act(person, "work/close", seen=work, outcome="finished")

    def finish_again(self, person):
        self.act(person, "work/reopen")
        self.finish(person)

    def put_back(self, person):
        """It has to be in its grace period."""
        work = self.act(person, "tasks/one")["work"]
        self.act(person, "work/put_back", seen={"work": work, "would_lapse": False})


def new_team(size, **chosen):
    """Returns its id and its members, with the lead first."""
    lead, *others = members = [Person(f"member{number}") for number in range(size)]
    settings = {"name": "Web", "grace_days": 90, "limit": 10, **chosen}
    team_id = lead.call("teams/create", settings=settings)
    lead.call("invitations/renew", team_id=team_id)
    code = lead.call("invitations/current_code", team_id=team_id)
    for member in others:
        member.call("invitations/accept", team_id=team_id, code=code)
    return team_id, members


def all_at_once(act, people):
    with ThreadPoolExecutor(16) as pool:
        return list(pool.map(act, people))


def mailed_codes():
    return re.findall(r"mail: +(\w+-\w+-\w+)\n", open("server.log").read())


def wait_for(attempt):
    for _ in range(300):
        with contextlib.suppress(OSError):
            if result := attempt():
                return result
        time.sleep(0.1)
    raise TimeoutError(open("server.log").read())


@contextlib.contextmanager
def server(**settings):
    with open("server.log", "w") as log:
        process = subprocess.Popen(
            [os.environ["PROGRAM"]], env={**os.environ, **settings}, stdout=log, stderr=log
        )
    try:
        wait_for(lambda: urllib.request.urlopen(f"{URL}/healthz", timeout=5))
        yield
    finally:
        process.kill()
        process.wait()
