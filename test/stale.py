#!/usr/bin/env python3
"""Checks that a list's work grows only with its rows, even ones that Postgres hasn't analyzed.

Each round brings a new beekeeper, grower and contract. Every role then reads their lists.
Work is counted by Postgres, so a busy machine doesn't change it.
"""
import time

from harness import ADMIN, add, analyze, psql, read_list, serving

HIVES = 4_000
MAX_READS_PER_ROW = 25
TABLES = ["account", "apiary", "hive", "contract", "placement", "inspection"]


def add_deals(count, hives, replaced):
    """Each deal has its own beekeeper, grower and contract. The routes would take too long."""
    psql(f"""
        begin;
        create temp table deal as
          select nextval('account_id_seq') keeper, nextval('account_id_seq') grower,
            nextval('apiary_id_seq') apiary, nextval('contract_id_seq') contract
          from generate_series(1, {count});
        insert into account select keeper, 'Eve', 'beekeeper' from deal;
        insert into account select grower, 'Gus', 'grower' from deal;
        insert into apiary select apiary, keeper, 'Ridge' from deal;
        insert into contract
            (id, grower_id, crop, starts_on, ends_on, deliver_by, hive_count, min_frames)
          select contract, grower, 'Pears', current_date, current_date, current_date, {hives}, 4
          from deal;
        create temp table box as
          select deal.*, n, nextval('hive_id_seq') hive, nextval('placement_id_seq') placement
          from deal, generate_series(0, {hives} - 1) n;
        insert into hive select hive, keeper, apiary, n::text from box;
        insert into placement
            (id, contract_id, slot, beekeeper_id, hive_id, apiary_id, placed_at, replaces_id)
          select placement, contract, n % ({hives} - {replaced}) + 1, keeper, hive, apiary, now(),
            lag(placement, {hives} - {replaced}) over (partition by contract order by n)
          from box;
        insert into inspection (placement_id, inspector_id, frames, inspected_at)
          select placement, 1, 2, now() from box
          union all select (select max(placement) from box), 1, 2, now() from box where n % 4 = 3;
        commit
        """)


def reads_so_far():
    """Counts rows and pages. A connection has reported its own by the time that it has closed."""
    while int(psql("""
        select count(*) from pg_stat_activity
        where datname = current_database() and backend_type = 'client backend'
        """)) > 1:
        time.sleep(0.05)
    return int(psql("""
        select sum(seq_tup_read + idx_tup_fetch + heap_blks_read + heap_blks_hit
          + idx_blks_read + idx_blks_hit)
        from pg_stat_user_tables join pg_statio_user_tables using (relid)
        """))


def slow_lists(when):
    """Reads the newest deal's lists, and describes those that took too much work."""
    keeper, grower, apiary, contract, placement = psql("""
        select beekeeper_id, grower_id, apiary_id, contract_id, placement.id
        from placement join contract on contract.id = contract_id order by placement.id desc limit 1
        """).strip().split("|")
    accounts = {"beekeeper": keeper, "grower": grower, "inspector": 1}
    lists = [
        (accounts, f"/contracts/{contract}/placements", HIVES),
        (accounts, f"/placements/{placement}/inspections", HIVES // 4 + 1),
        (["beekeeper", "inspector"], f"/apiaries/{apiary}/hives", HIVES),
        (["grower"], "/owed", HIVES),
    ]

    for roles, path, rows in lists:
        for role in roles:
            before = reads_so_far()
            with serving():
                pages = read_list(add(ADMIN, f"/accounts/{accounts[role]}/token")["token"], path)
            assert sum(map(len, pages)) == (1 if path == "/owed" else rows), path
            per_row = (reads_so_far() - before) // rows
            if per_row > MAX_READS_PER_ROW:
                yield f"{when}, the {role}'s {path} took {per_row} reads for each row"


with serving():
    add(ADMIN, "/accounts", {"name": "Ida", "role": "inspector"})
for table in TABLES:
    psql(f"alter table {table} disable trigger user, set (autovacuum_enabled = off)")

# Each round has some other deals, with this many hives each, and the newcomer's replacements.
slow, earlier = [], 0
for others, hives_each, replaced in [(1, HIVES, 0), (2, HIVES, 0), (0, 0, 400), (5_000, 1, 400)]:
    add_deals(others, hives_each, 0)
    analyze(", ".join(TABLES))
    earlier += others
    add_deals(1, HIVES, replaced)
    slow += slow_lists(f"new beside {earlier}")
    earlier += 1

analyze(", ".join(TABLES))
slow += slow_lists("once analyzed")
assert not slow, "\n".join(slow)
