# The database's own rules

Each .sql file here is a migration that has shipped, so it can never be edited. To change a
function, add a migration that replaces it, and bring this page up to date. src/database.stet gives
the order in which they run, and has the rules that come from server/db_rules.

Two functions have been replaced, so **their earlier definitions no longer apply**, and nor do the
comments on those. Every other function is in force as its file shows it.

| Function | In force | Replaced |
|-|-|-|
| `verify_result` | [stale_arrivals.sql](stale_arrivals.sql) | [staleness.sql](staleness.sql), and then [run_order.sql](run_order.sql) |
| `keeps_out` | [stale_arrivals.sql](stale_arrivals.sql) | [run_order.sql](run_order.sql) |

The trigger that calls `verify_result` is still the one in staleness.sql. `verify_replacement`, in
run_order.sql, calls the `keeps_out` that's in force.

[rewordings.sql](rewordings.sql) shows the table `rewording` as it began. Later steps in
src/database.stet add the columns `kind` and `shown_by`, and it now also records when a condition
was added.
