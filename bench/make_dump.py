"""Prints a supplier dump to time the command on: python3 bench/make_dump.py MEBIBYTES > dump.sql

About half of it is in inserts of thousands of rows, and the rest in inserts of one row.
"""
import random
import sys

TABLES = 300
WORDS = "bolt nut washer flange valve steel zinc brass M8 DN50 pump gasket order net 30 days".split()
ODD_WORDS = ["a;b", "(zinc)", "1)", "Müller", "Kraków", "O\\'Brien", '3/4\\"', "C:\\\\in", "a\\nb"]
COLUMNS = "id supplier_id name sku price quantity ordered_on note status address".split()

rng = random.Random(1)
out = sys.stdout.buffer


def text(quote, size):
    words = []
    while size > 0:
        odd = rng.random() < 0.03
        words.append(rng.choice(ODD_WORDS + [quote * 2]) if odd else rng.choice(WORDS))
        size -= len(words[-1]) + 1
    return quote + " ".join(words) + quote


def row(quote, width, comma):
    values = [str(rng.randrange(10 ** rng.randrange(3, 9)))]
    while len(values) < width - 1:
        values.append(rng.choice([
            "NULL",
            f"{rng.uniform(-50, 5000):.2f}",
            f"{quote}20{rng.randrange(10, 27)}-0{rng.randrange(1, 10)}-{rng.randrange(10, 29)}{quote}",
            text(quote, 8),
        ]))
    values.append(text(quote, rng.randrange(60, 295) - len(comma.join(values))))
    return f"({comma.join(values)})".encode()


def write_table(number, size):
    name, columns = f"supplier_{number}", COLUMNS[:rng.randrange(5, 11)]
    quote, comma = rng.choice("'''\""), rng.choice([",", ", "])
    rows = [row(quote, len(columns), comma) for _ in range(3000)]
    out.write(f"""
-- Table {name}; it's number {number}
SET currency = 'EUR';
SET batch = {number};
SET checks = off;
CREATE TABLE {name} ({", ".join(column + " VARCHAR(300)" for column in columns)});
""".encode())

    written = 0
    while written < size // 2:
        batch = b",\n".join(rng.choices(rows, k=rng.randrange(1000, 5000)))
        written += out.write(f"INSERT INTO {name} VALUES\n".encode() + batch + b";\n")

    header = f"INSERT INTO {name} ({', '.join(columns)}) VALUES ".encode()
    while written < size:
        batch = b"".join(header + r + b";\n" for r in rng.choices(rows, k=rng.randrange(1000, 4000)))
        written += out.write(b"BEGIN;\n" + batch + b"COMMIT;\n" if rng.random() < 0.4 else batch)

    out.write(f"""DELIMITER $$
CREATE PROCEDURE reprice_{number}(factor DECIMAL)
BEGIN
  IF factor > 0 THEN
    UPDATE {name} SET price = CASE WHEN price > 100 THEN price ELSE price * factor END;
  END IF;
END$$
DELIMITER ;
""".encode())
    return written


left = int(sys.argv[1]) << 20
for number in range(TABLES):
    left -= write_table(number, left // (TABLES - number))
