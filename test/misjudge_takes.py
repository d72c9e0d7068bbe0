#!/usr/bin/env python3
"""Misjudges takes in a copy of the rules, one slip at a time, and expects the proofs to refuse each.

The proofs would still pass if a claim came to say too little, and this notices. It runs no tests.
"""
import pathlib
import shutil
import subprocess
import sys
import tempfile

# How `stet prove` exits. A slip that doesn't compile gives 1, and shows nothing about the claims.
PASSED, CLAIM_FAILED, NO_PROOF_FOUND = 0, 3, 7

# Each has what it does, its file, the code that it replaces, and what it puts there.
SLIPS = [
    (
        "a petition's silent brood gets a letter's answer",
        "petition.stet",
        "else { :woods_too_young }",
        "else { :neither }",
    ),
    (
        "a petition's miss is put down to the year before the plot",
        "takes.stet",
        "=> petition.judge(taken, county)",
        "=> if taken.year != petition.year { :wrong_year } else { petition.judge(taken, county) }",
    ),
    (
        "a letter's miss gets a petition's answer",
        "takes.stet",
        "=> judge_duet(pair, taken, county)",
        "=> if judge_duet(pair, taken, county) == :success { :success } else { :wrong_plot }",
    ),
    (
        "a take is reported with another's result",
        "takes.stet",
        "outcome: @judge(reported, county)",
        "outcome: @judge(takes[0], county)",
    ),
    (
        "a later miss hides a success",
        "takes.stet",
        "takes.find_where(taken => @judge(taken, county) == :success) else takes.size - 1",
        "takes.size - 1",
    ),
]


def prove(path, source):
    path.write_text(source)
    return subprocess.run(["stet", "prove", path.name], cwd=path.parent, capture_output=True, text=True)


problems = []
with tempfile.TemporaryDirectory() as folder:
    rules = shutil.copytree("site/src/rules", f"{folder}/rules", ignore=shutil.ignore_patterns("*.tests"))
    for slip, file, right, wrong in SLIPS:
        path = pathlib.Path(rules, file)
        source = path.read_text()
        assert source.count(right) == 1, f"{file} has changed, so reword this slip: {slip}"
        slipped = prove(path, source.replace(right, wrong))
        if slipped.returncode not in (CLAIM_FAILED, NO_PROOF_FOUND):
            problems.append(f"No claim was refused when {slip}:\n{slipped.stdout}{slipped.stderr}")

        mended = prove(path, source)
        assert mended.returncode == PASSED, f"{file} fails without a slip:\n{mended.stdout}{mended.stderr}"

sys.exit("\n".join(problems) or None)
