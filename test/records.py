#!/usr/bin/env python3
"""Checks that records are ordered, ignored, private and shown as their numbers outgrow six digits."""
from harness import QUICK_SYNC, Project, script_text, skip_without

skip_without("git")
project = Project()
project.write_script("1", "true", tables="a")
project.write(
    ".instep/records/999999.json",
    '{"script":{"name":"1.sql","tables":["a"],"up":{"instructions":"true\\n","loses_data":false},'
    '"down":{"instructions":"true\\n","loses_data":false}}}\n',
)

UP = """chmod 640 .instep/records/999999.json
ls .instep/records
git init -q . && git status --porcelain -uall"""
project.write("migrations/2.sql", "-- Ticket 42\n" + script_text(UP, tables='Sales.Orders, "Items"'))
assert project.run(*QUICK_SYNC, "sh").stdout == (
    "apply 2.sql\n1000000.json\n999999.json\n?? migrations/1.sql\n?? migrations/2.sql\n"
    "in step: 2 scripts applied\n"
)

project.write_script("3", "stat -c %a .instep/records/999999.json")
assert project.run(*QUICK_SYNC, "sh").stdout == "apply 3.sql\n600\nin step: 3 scripts applied\n"

# The comment is left out, and the tables are as they're compared.
assert project.run("show", "2.sql").stdout == script_text(UP, tables="items, orders")

refused = project.run("resolve", "2.sql", "undone", code=1)
assert refused.stdout == "" and "isn't uncertain" in refused.stderr
