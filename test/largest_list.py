#!/usr/bin/env python3
# Sends the longest list that's allowed through the built server, and reads it back after a restart.
# It has 10,000 names of 40 characters, each of which takes four bytes. Then it's handed over.
import contextlib, json, os, re, subprocess, time, urllib.request, uuid

PASSWORD = "a-long-password"


def wait_for(pattern):
    for _ in range(600):
        if found := re.search(pattern, open("server.log").read()):
            return found
        time.sleep(0.1)
    raise TimeoutError(pattern)


@contextlib.contextmanager
def server():
    settings = dict(ADMIN_EMAIL="chair@example.com", ADMIN_PASSWORD=PASSWORD, SMTP="log")
    with open("server.log", "w") as log:
        process = subprocess.Popen(
            [os.environ["PROGRAM"]], env=os.environ | settings, stdout=log, stderr=log
        )
    try:
        wait_for("listening on")
        yield
    finally:
        process.terminate()
        process.wait()


def client():
    opener = urllib.request.build_opener(urllib.request.HTTPCookieProcessor())

    def call(export, **arguments):
        body = json.dumps(arguments, ensure_ascii=False).encode()
        headers = {"Content-Type": "application/json", "Idempotency-Key": uuid.uuid4().hex}
        request = urllib.request.Request(f"{os.environ['URL']}/_calls/{export}", body, headers)
        return json.load(opener.open(request, timeout=60))

    return call


# Returns their id. It takes the first link in the log, so call it once for each start.
def invite(admin, person, name, role):
    email = f"{name.lower()}@example.com"
    admin("people/invite", name=name, email=email, role=role)
    person("reset/set_password", code=wait_for(r"/reset#(\w+)")[1], password=PASSWORD)
    person("account/sign_in", email=email, password=PASSWORD)
    return next(row["id"] for row in admin("people/list") if row["email"] == email)


def finished_paper(chair, judge):
    chair("account/sign_in", email="chair@example.com", password=PASSWORD)
    judge_id = invite(chair, judge, "Ann", "judge")

    paper = chair("papers/create", details={"title": "Biology", "profile": ""})
    chair("questions/add", paper_id=paper, wordings=[{"text": "Essay", "points": 1000}])
    chair("panel/add", paper_id=paper, judge_id=judge_id)
    questions = chair("questions/list", paper_id=paper)
    chair("rounds/open_first", paper_id=paper, seen=questions)
    judge("estimates/set", paper_id=paper, question_id=questions[0]["id"], count=60)
    chair("rounds/close_first", paper_id=paper, accepted_gaps={})
    chair("rounds/close_second", paper_id=paper)
    return paper


def main():
    # Each score from 0 to 999 comes up ten times, so a mark of 600 passes 4,000.
    listed = [{"name": chr(0x20000 + i) * 40, "score": i % 1000} for i in range(10_000)]
    pasted = "".join(f"{row['name']}\t{row['score']}\r\n" for row in listed)
    chair, judge, eve = client(), client(), client()
    with server():
        paper = finished_paper(chair, judge)
        chair("candidates/enter", paper_id=paper, seen=None, pasted=pasted)

    with server():
        assert chair("candidates/list", paper_id=paper) == listed
        assert judge("report/get", paper_id=paper)["impact"]["at_mark"]["count"] == 4_000
        lines = chair("pass_list/get", paper_id=paper)["lines"]
        assert [line["candidate"] for line in lines] == listed
        assert sum(line["verdict"] == "passed" for line in lines) == 4_000
        chair("papers/hand_over", paper_id=paper, new_chair_id=invite(chair, eve, "Eve", "chair"))

    with server():
        assert eve("pass_list/get", paper_id=paper)["lines"] == lines
        assert chair("papers/list") == []


if __name__ == "__main__":
    main()
