#!/usr/bin/env python3
"""Sends the built server the hardest designs and the largest cloths that its limits allow, checks
what weavers are told, and kills it to see that an order and its marks are really on the disk.
It also removes a member who has a great many strips."""
import json
import os
import subprocess
import time
import urllib.error
import urllib.parse
import urllib.request
from concurrent.futures import ThreadPoolExecutor

LOGIN = {"name": "ama", "password": "a long password"}
token = None


def start():
    env = dict(os.environ, DESIGNER_NAME=LOGIN["name"], DESIGNER_PASSWORD=LOGIN["password"])
    log = open("server.log", "a")
    server = subprocess.Popen([os.environ["PROGRAM"]], env=env, stdout=subprocess.PIPE, stderr=log)
    assert server.stdout.readline(), "the server didn't start"
    return server


def restart(server):
    server.kill()
    server.wait()
    return start()


class Refused(Exception):
    """Its arguments are the request, the status and the body."""


def call(method, path, body=None, bearer=None):
    data = None if body is None else json.dumps(body, separators=(",", ":")).encode()
    request = urllib.request.Request(os.environ["URL"] + path, data, method=method)
    request.add_header("content-type", "application/json")
    if token:
        request.add_header("authorization", "Bearer " + (bearer or token))
    began = time.monotonic()
    try:
        reply = urllib.request.urlopen(request, timeout=60).read()
    except urllib.error.HTTPError as error:
        raise Refused(f"{method} {path}", error.code, error.read()) from None
    if (took := time.monotonic() - began) > 0.05:
        print(f"{method} {path}: {took:.2f} s, {len(reply):,} bytes")
    return json.loads(reply) if reply else None


def refusal(*request, **options):
    try:
        call(*request, **options)
    except Refused as refused:
        _, status, body = refused.args
        return status, json.loads(body)["error"]


def motif(name, unit, least, most, weft=("ground",)):
    body = {"bands": [{"rows": unit, "weft": weft}], "min_rows": least, "max_rows": most}
    return call("PUT", "/motifs/" + name, body)


def section(*motifs, repeat=1):
    return {"blocks": [{"motif": name} for name in motifs], "repeat": repeat}


def check_plans(path, worksheet):
    """Plans all 500 strips on the longest warps, the usual ones, and then a warp for each."""
    for max_cm in [100_000, 5_000, 2_300]:
        plan = call("GET", f"{path}/weavers/ama/warps?max_cm={max_cm}")
        placed = [strip["strip"] for warp in plan["warps"] for strip in warp["strips"]]
        assert placed == worksheet["strips"]
        assert all(warp["length_cm"] <= max_cm for warp in plan["warps"])
        assert [y["weft_m"] for y in plan["yarn"]] == [y["weft_m"] for y in worksheet["yarn"]]
    assert len(plan["warps"]) == 500


def check_swap(wanted, cloth):
    """Makes all of the colors one, by a swap that unused entries fill to nearly 64 KiB."""
    swapped = dict(wanted, swap={color: "cream" for color in wanted["colors"].values()})
    room = 65_536 - len(json.dumps(swapped))
    swapped["swap"].update({f"{i:04}": "x" for i in range(room // len(',"0000":"x"'))})
    cream = call("POST", "/orders", swapped)["cloth"]
    assert cream == call("POST", "/quotes", swapped)
    assert cream["colors"] == {role: "cream" for role in cloth["colors"]}
    assert [yarn["color"] for yarn in cream["yarn"]] == ["cream"]
    assert dict(cream, colors=cloth["colors"], yarn=cloth["yarn"]) == cloth


def order_largest(name, border, body, colors):
    """Orders 500 strips of about 60,000 rows, and returns the path of one's instructions."""
    print(name)
    roles = list(colors)
    warp = [{"role": roles[i % len(roles)], "ends": 10_000} for i in range(200)]
    call("PUT", "/templates/" + name, {
        "loom": {"strip_width_mm": 20, "rows_per_cm": 60, "allowance_percent": 100},
        "tolerance_cm": 100,
        "sequences": {"main": {"warp": warp, "border": border, "body": body}},
        "strips": [{"sequence": "main", "offset": i, "mirrored": i % 2 == 1} for i in range(32)],
    })
    wanted = {"template": name, "length_cm": 1000, "width_cm": 1000, "colors": colors}
    order = call("POST", "/orders", wanted)
    cloth, path = order["cloth"], "/orders/" + order["id"]
    assert cloth == call("POST", "/quotes", wanted) == call("GET", path)["cloth"]
    assert cloth["strips"] == 500 and abs(cloth["rows"] - 60_000) <= 6_000
    check_swap(wanted, cloth)
    worksheet = call("PUT", path + "/weavers/ama", {"strips": list(range(1, 501))})
    assert worksheet["yarn"] == cloth["yarn"]

    seams = []
    for number in [1, 500]:
        blocks, rows = call("GET", f"{path}/strips/{number}")["blocks"], 0
        for block in blocks:
            assert block["first_row"] == rows + 1
            rows += block["times"] * sum(band["rows"] for band in block["bands"])
        assert rows == cloth["rows"]
        seams.append([block["first_row"] for block in blocks if block["lines_up"]])
    assert seams[0] == seams[1]
    check_plans(path, worksheet)
    return path + "/strips/2"


def longest_name(letter):
    return letter + "\U0001f9f5" * 59


def order_the_hardest():
    ground = {"ground": "indigo"}

    # The most blocks, each with the most lengths to choose from.
    motif("free", 1, 1, 2000)
    free = [section(*["free"] * 8, repeat=64)]
    order_largest("most-choice", free, free, ground)

    # An edit of a motif checks every template that uses it.
    hard = call("GET", "/templates/most-choice")["template"]
    for i in range(8):
        call("PUT", f"/templates/copy-{i}", hard)
    assert motif("free", 1, 2, 2000)["broken_templates"] == []

    # Lengths with no even spacing, which are the slowest to add up.
    motif("thirds", 3, 3, 2000)
    motif("short", 1, 1, 2)
    motif("one", 1, 1, 1)
    uneven = [section("thirds", "short", *["one"] * 6, repeat=64)]
    order_largest("uneven", uneven, uneven, ground)

    # The most motifs, each with the most bands and roles.
    roles = [f"role {i}" for i in range(256)]
    for i in range(200):
        bands = [{"rows": 1, "weft": roles[j:j + 4]} for j in range(0, 256, 4)]
        call("PUT", f"/motifs/m{i}",
             {"meaning": "x" * 4000, "bands": bands, "min_rows": 64, "max_rows": 2000})
    many = [section(*[f"m{(8 * i + j) % 200}" for j in range(8)]) for i in range(64)]
    order_largest("most-motifs", [], many, {role: "color of " + role for role in roles})

    # The longest instructions: a block for each row, with the longest names.
    weft, name = list("abcd"), longest_name("m")
    motif(urllib.parse.quote(name), 1, 1, 1, weft)
    return order_largest("most-blocks", [], [section(name)], {r: longest_name(r) for r in weft})


def read_together(path, expected):
    """Readers of a long reply slow each other, which can take each past a request's CPU limit."""
    with ThreadPoolExecutor(3) as readers:
        assert all(readers.map(lambda _: call("GET", path) == expected, range(3)))


def edit_a_motif_of_too_many_templates():
    """These templates are quick to save, but would take minutes to check after the edit."""
    motif("free", 1, 1, 2)
    hard = call("GET", "/templates/most-choice")["template"]
    for i in range(1000):
        call("PUT", f"/templates/copy-{i}", hard)
    reply = motif("free", 1, 1, 2000)
    assert call("GET", "/motifs/free")["motif"]["max_rows"] == 2000
    assert "broken_templates" not in reply


def hire(name, role):
    login = {"name": name, "password": "another password"}
    call("POST", "/people", dict(login, role=role))
    return call("POST", "/login", login)["token"]


def remove_the_busiest_designer():
    """She has all 500 strips of 3,000 orders, and has woven one. Returns the first and the last."""
    efua = hire("efua", "designer")
    motif("plain", 1, 40, 200)
    call("PUT", "/templates/narrow", {
        "loom": {"strip_width_mm": 20, "rows_per_cm": 10},
        "sequences": {"main": {"warp": [{"role": "ground", "ends": 200}],
                               "body": [section("plain")]}},
        "strips": [{"sequence": "main"}],
    }, efua)
    wanted = {"template": "narrow", "length_cm": 180, "width_cm": 1000, "colors": {"ground": "red"}}
    orders = ["/orders/" + call("POST", "/orders", wanted, efua)["id"] for _ in range(3000)]
    for order in orders:
        call("PUT", order + "/weavers/efua", {"strips": list(range(1, 501))}, efua)
    call("PUT", orders[-1] + "/strips/1/woven", bearer=efua)
    call("DELETE", "/people/efua")
    assert refusal("GET", "/motifs", bearer=efua)[0] == 401
    return orders[0], orders[-1]


def check_freed(first, last):
    strips = list(range(1, 501))
    assert call("GET", first + "/weavers") == {"weavers": [], "unassigned": strips, "woven": []}
    assert call("GET", last + "/weavers") == {"weavers": [], "unassigned": strips[1:], "woven": [1]}
    assert refusal("PUT", last + "/strips/2/woven") == (409, "unassigned")
    hire("kofi", "weaver")
    call("PUT", last + "/weavers/kofi", {"strips": [2]})
    assert refusal("PUT", last + "/weavers/kofi", {"strips": [1, 2]}) == (409, "woven")


server = start()
try:
    token = call("POST", "/login", LOGIN)["token"]
    strip = order_the_hardest()
    order = strip.split("/strips/")[0]
    for number in range(1, 501):
        call("PUT", f"{order}/strips/{number}/woven")
    edit_a_motif_of_too_many_templates()
    for listing in ["/motifs", "/templates", "/orders", "/work"]:
        call("GET", listing + "?limit=200")

    told = call("GET", strip)
    read_together(strip, told)
    first, last = remove_the_busiest_designer()
    server = restart(server)
    check_freed(first, last)
    assert call("GET", strip) == told
    assert call("GET", order)["woven"] == list(range(1, 501)) and call("GET", order)["finished"]
    assert call("GET", order + "/weavers/ama/warps") == {"warps": [], "yarn": []}
    server.terminate()
    assert server.wait(20) == 0
finally:
    server.kill()
