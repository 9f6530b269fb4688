#!/usr/bin/env python3
# Runs the built program, $PROGRAM, on many small orders, and on one blanket order that holds every
# promise. Work that's quadratic in either would run into the time limit.
import csv
import io
import os
import subprocess
import sys

COUNT = int(sys.argv[1]) if len(sys.argv) > 1 else 100_000
SUPPLIERS = 100


def write(name, header, rows):
    with open(f"{name}.csv", "w") as file:
        file.write(header + "\n")
        file.writelines(row + "\n" for row in rows)


def run(*options):
    command = [os.environ["PROGRAM"], ".", "--from", "2026-10-01", "--to", "2026-12-31", *options]
    return subprocess.run(command, check=True, capture_output=True, text=True, timeout=60).stdout


# Each promise is for ten bolts. The buyer postpones it to the 15th, and the supplier slips it to the
# 20th. Half of all the bolts come on each of those days. If the buyer asks after the 10th, none of
# them is punctual.
def check(order_of, supplier_of, suppliers, asked_on):
    each = range(COUNT)
    write("lines", "order,line,supplier,item,quantity",
          (f"{order_of(n)},{n},{supplier_of(n)},bolt,10" for n in each))
    write("promises", "order,line,installment,quantity,date",
          (f"{order_of(n)},{n},1,10,2026-10-10" for n in each))
    write("changes", "order,line,installment,asked_by,asked_on,new_date",
          (f"{order_of(n)},{n},1,{party},2026-10-{asked_on:02},2026-10-{day}"
           for n in each for party, day in [("buyer", 15), ("supplier", 20)]))
    write("receipts", "receipt,date,order,item,quantity",
          (f"R{n}-{day},2026-10-{day},{order_of(n)},bolt,5" for n in each for day in [15, 20]))
    write("rejections", "receipt,quantity", [])

    count = COUNT // suppliers

    def expect_rows(rating, figures, needed, *options):
        rows = [line.split()[1:] for line in run(*options).splitlines()[3:3 + suppliers]]
        expected = f"{rating} {count} {figures} {needed:,} perfect deliveries"
        assert rows == [expected.split()] * suppliers, rows[0]

    if asked_on <= 10:
        figures = "80.00 100.00% 50.00% 100.00%"
        expect_rows("approved", figures, 3 * count)
        expect_rows("on probation (floor)", figures, count, "--floor", "75")
    else:
        figures = "60.00 100.00% 0.00% 100.00%"
        expect_rows("on probation", figures, count)
        expect_rows("on probation", figures, 3 * count, "--floor", "75")

    traced = csv.DictReader(io.StringIO(run("--trace")))
    assert sum(int(row["accepted"]) for row in traced) == 10 * COUNT


for asked_on in [1, 11]:
    check(lambda n: f"PO-{n}", lambda n: f"S{n % SUPPLIERS}", SUPPLIERS, asked_on)
    check(lambda n: "PO-1", lambda n: "S", 1, asked_on)


# Of every ten bolts, we cancel two in time, and two more for the supplier's reasons. The other six
# come late, with a seventh that's no longer needed. If there's one promise, it has all the rows.
def check_cancelled(promises, order_of):
    each = range(COUNT)
    quantity = 10 * COUNT // promises
    write("lines", "order,line,supplier,item,quantity",
          (f"{order_of(n)},{n},S,bolt,{quantity}" for n in range(promises)))
    write("promises", "order,line,installment,quantity,date",
          (f"{order_of(n)},{n},1,{quantity},2026-10-10" for n in range(promises)))
    write("changes", "order,line,installment,asked_by,asked_on,new_date", [])
    write("receipts", "receipt,date,order,item,quantity",
          (f"R{n},2026-11-01,{order_of(n)},bolt,7" for n in each))
    write("rejections", "receipt,quantity", [])
    write("cancellations", "order,line,installment,cause,date,quantity",
          (f"{order_of(n)},{n % promises},1,{cause},2026-10-{day:02},2"
           for n in each for cause, day in [("buyer", 1 + n % 10), ("supplier", 1 + n % 31)]))

    _, summary, cancelled, spare = (part.splitlines() for part in run("--worst", "0").split("\n\n"))
    assert summary[1].split()[-7:-3] == ["52.50", "75.00%", "0.00%", "100.00%"], summary[1]
    units = str(quantity // 5)
    assert [row.split()[4:] for row in cancelled[2:]] == [[units, units, "0"]] * promises
    assert sum(int(row.split()[4]) for row in spare[2:]) == COUNT


check_cancelled(COUNT, lambda n: f"PO-{n}")
check_cancelled(COUNT, lambda n: "PO-1")
check_cancelled(1, lambda n: "PO-1")


# One order has promises of ten bolts for 12-30, and we cancel the first half of them in time. Each
# receipt brings ten good bolts and ten rejected ones. The first receipts have to pass every
# cancelled promise, and the rest are spare, so those take them. We put off another order until 2062.
def check_waiting():
    each, half = range(COUNT), COUNT // 2
    write("lines", "order,line,supplier,item,quantity",
          (f"{order},1,S,bolt,{10 * COUNT}" for order in "AB"))
    write("promises", "order,line,installment,quantity,date",
          (f"{order},1,{n},10,2026-12-30" for order in "AB" for n in each))
    write("changes", "order,line,installment,asked_by,asked_on,new_date",
          (f"B,1,{n},buyer,2026-10-01,2062-12-30" for n in each))
    write("receipts", "receipt,date,order,item,quantity", (f"R{n:09},2026-11-01,A,bolt,20" for n in each))
    write("rejections", "receipt,quantity", (f"R{n:09},10" for n in each))
    write("cancellations", "order,line,installment,cause,date,quantity",
          (f"A,1,{n},supplier,2026-10-01,10" for n in range(half)))

    traced = list(csv.DictReader(io.StringIO(run("--trace"))))
    filled = [(int(row["receipt"][1:]), int(row["installment"])) for row in traced if row["accepted"] == "10"]
    assert sorted(filled) == list(enumerate([*range(half, COUNT), *range(half)]))
    assert sum(int(row["rejected"]) for row in traced) == 10 * COUNT
    postponed = run("--worst", "0").split("\n\n")[-1].splitlines()
    assert [row.split()[2] for row in postponed[2:]] == [f"1/{n}" for n in each]


check_waiting()
