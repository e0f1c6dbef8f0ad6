#!/usr/bin/env python3
"""Runs the built server on a large lab, whose matches it checks against a plain model, and on large imports."""
import http.cookiejar, json, os, random, subprocess, tempfile, time, urllib.error, urllib.request
from decimal import Decimal

URL = os.environ["URL"]
MUST_BE_SPLIT = (
    "Nothing was imported. Split the file into smaller ones, each of at most "
    "20,000 samples, 10,000,000 rings in all, and 2 MB."
)
browser = urllib.request.build_opener(urllib.request.HTTPCookieProcessor(http.cookiejar.CookieJar()))


class Refused(Exception):
    """Has the export, the status, and the error that the page would get."""


def post(export, body, content_type):
    headers = {"content-type": content_type, "origin": URL}
    started = time.monotonic()
    try:
        reply = browser.open(urllib.request.Request(f"{URL}/_calls/{export}", body, headers)).read()
    except urllib.error.HTTPError as refusal:
        raise Refused(export, refusal.code, json.load(refusal)) from None
    print(f"{export}: {time.monotonic() - started:.2f} s, {len(reply):,} bytes")
    return json.loads(reply or "null", parse_float=Decimal)


def call(export, **arguments):
    return post(export, json.dumps(arguments).encode(), "application/json")


def import_samples(samples):
    rows = [f"{code},{count},{' '.join(map(str, narrow))},{year or ''}" for code, count, narrow, year in samples]
    body = "\r\n".join([
        "--cut", 'Content-Disposition: form-data; name="arguments"', "", '{"file": 1}',
        "--cut", 'Content-Disposition: form-data; name="file"; filename="lab.csv"', "",
        "code,ring_count,narrow_rings,last_year", *rows,
        "--cut--", "",
    ])
    return post("spreadsheets/import_samples", body.encode(), "multipart/form-data; boundary=cut")


def invent_lab():
    """A thousand dated samples over two thousand years, a hundred undated, and the longest allowed."""
    rng = random.Random(1)
    bad_years = {year for year in range(-3000, 2021) if rng.random() < 0.14}

    def grow(code, count, last, is_dated):
        chance = lambda ring: 0.85 if last - count + ring in bad_years else 0.03
        narrow = {ring for ring in range(1, count + 1) if rng.random() < chance(ring)}
        return code, count, narrow, last if is_dated else None

    samples = [grow(f"S{n}", rng.randint(50, 250), rng.randint(150, 2020), n >= 100) for n in range(1100)]
    return samples + [grow("OLDEST", 5000, 2000, True)]


def plain_strength(pairs):
    """Counts up by tenths, for as long as the next one's square is within the formula's."""
    n, m = len(pairs), pairs.count((True, True))
    a, b = sum(own for own, _ in pairs), sum(pooled for _, pooled in pairs)
    excess, tenths = n * m - a * b, 0
    while excess > 0 and (tenths + 1) ** 2 * a * b * (n - a) * (n - b) <= 100 * excess**2 * n:
        tenths += 1
    return Decimal(tenths).scaleb(-1)


def plain_positions(samples, code):
    grown, narrow = {}, {}
    for other, count, rings, last in samples:
        if last and other != code:
            for ring in range(1, count + 1):
                year = last - count + ring
                grown[year] = grown.get(year, 0) + 1
                narrow[year] = narrow.get(year, 0) + (ring in rings)

    _, count, rings, _ = next(sample for sample in samples if sample[0] == code)
    found = []
    for last in range(min(grown), time.gmtime().tm_year + 1):
        years = [(ring in rings, last - count + ring) for ring in range(1, count + 1)]
        pairs = [(own, 2 * narrow[year] >= grown[year]) for own, year in years if year in grown]
        if len(pairs) >= 30:
            matches, mismatches = pairs.count((True, True)), sum(a != b for a, b in pairs)
            fit = dict(last_year=last, overlap=len(pairs), matches=matches, mismatches=mismatches)
            found.append(dict(fit, strength=plain_strength(pairs)))
    return sorted(found, key=lambda fit: (fit["mismatches"] - fit["matches"], -fit["overlap"], -fit["last_year"]))


def plain_verdict(positions):
    """Gives the verdict, and the strongest position's year and strength."""
    top, second, *_ = sorted(positions, key=lambda fit: -fit["strength"])
    if top["matches"] >= 3 and top["strength"] >= max(5, second["strength"] + 1):
        verdict = "firm"
    else:
        verdict = "tentative" if top["strength"] >= 4 else "no_match"
    return verdict, top["last_year"], top["strength"]


def wait_for_server():
    for _ in range(300):
        try:
            return browser.open(f"{URL}/healthz")
        except OSError:
            time.sleep(0.1)
    raise SystemExit("the server didn't start")


def check_large_lab():
    samples = invent_lab()
    assert import_samples(samples) == len(samples)
    ids = {row["code"]: row["id"] for row in call("samples/list")}
    for code in ["S0", "S500"]:
        assert call("matches/for_sample", id=ids[code])["positions"] == plain_positions(samples, code)

    assert call("matches/for_sample", id=ids["OLDEST"])["positions"][0]["last_year"] == 2000
    assert len(call("chronology/current")["samples"]) == 1001
    undated = call("review/undated")
    assert len(undated) == 100
    for row in undated[:10]:
        expected = plain_verdict(plain_positions(samples, row["code"]))
        assert (row["verdict"], row["strongest_year"], row["strength"]) == expected
        firm = row["to_accept"]
        assert (firm and ("firm", firm["last_year"], firm["strength"])) == (expected if expected[0] == "firm" else None)

    checks = call("review/checks")
    assert checks["confirmed"] + len(checks["doubted"] + checks["unconfirmed"]) + checks["unchecked"] == 1001


def check_strongest_match():
    """A perfect fit of the most rings allowed, half of them narrow, has the largest figures."""
    narrow = random.Random(1).sample(range(1, 5_001), 2_500)
    assert import_samples([("KNOWN", 5_000, narrow, 2000), ("TWIN", 5_000, narrow, None)]) == 2
    [twin] = call("review/undated")
    basis = call("matches/for_sample", id=twin["id"])["basis"]
    call("decisions/accept", seen=basis, last_year=2000, note="")
    rating = call("samples/one", id=twin["id"])["ruling"]["fit"]["rating"]
    assert rating == dict(strength=Decimal("70.7"), grounds="firm")
    assert call("review/checks")["confirmed"] == 2

    assert import_samples([("TRIPLET", 5_000, narrow, None)]) == 1
    [triplet] = call("review/undated")
    call("decisions/accept_firm", shown=dict(triplet["to_accept"], strength=70.7))
    assert call("samples/one", id=triplet["id"])["ruling"]["fit"]["rating"] == rating


def blank_samples(count, rings):
    return [(code, rings, [], None) for code in range(count)]


def check_must_be_split(samples):
    newest = call("logbook/recent", before=None)
    try:
        import_samples(samples)
    except Refused as refusal:
        error = refusal.args[2]
        assert (error.get("field"), error["message"]) == ("file", MUST_BE_SPLIT), error
    else:
        raise SystemExit(f"{len(samples)} samples were imported")
    assert call("logbook/recent", before=None) == newest


def check_large_imports():
    check_must_be_split(blank_samples(20_000, 5_000))
    check_must_be_split(blank_samples(150_000, 50))
    assert call("samples/list") == []
    assert import_samples(blank_samples(20_000, 150)) == len(call("samples/list")) == 20_000


def check_import_limits():
    """For each shape of file, the largest within the limits is saved, and one more row is too many."""
    for rings in [1, 150, 500, 501, 1_500, 5_000]:
        count = min(20_000, 10_000_000 // rings)

        # A long code and some narrow rings bring the longer files near to 2 MB.
        narrow = range(1, min(rings, 24) + 1)
        samples = [(f"{rings:04}-{n:019}", rings, narrow, 2000) for n in range(count + 1)]
        check_must_be_split(samples)
        assert import_samples(samples[:-1]) == count

    check_must_be_split(blank_samples(2_000, 5_000) + [("one ring more", 1, [], None)])
    check_must_be_split([("A", 1, [], None)] * 280_000)  # as many rows as fit in 2 MB


def on_new_server(check):
    with tempfile.TemporaryDirectory() as folder:
        settings = dict(DATA=f"{folder}/data", ADMIN_EMAIL="head@example.com", ADMIN_PASSWORD="a-password")
        server = subprocess.Popen([os.environ["PROGRAM"]], env={**os.environ, **settings})
        try:
            wait_for_server()
            call("account/sign_in", email="head@example.com", password="a-password")
            check()
        finally:
            server.terminate()
            server.wait()


on_new_server(check_large_lab)
on_new_server(check_strongest_match)
on_new_server(check_large_imports)
on_new_server(check_import_limits)
