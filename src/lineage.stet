// Where a requirement came from and where it leads. Both follow from its conditions, since each
// condition of a retired requirement names the one that it became.
import server/db { Tx }
import ./access

pub fn predecessors(edit tx: Tx, number: Int) -> List<Int> {
  tx.all<Int>("""
    select distinct requirement from {access.conditions()}
    where became in (select id from {access.conditions()} where requirement = {number})
    order by requirement
    """)
}

pub fn successors(edit tx: Tx, number: Int) -> List<Int> {
  tx.all<Int>("""
    select distinct requirement from {access.conditions()}
    where id in (select became from {access.conditions()} where requirement = {number})
    order by requirement
    """)
}

// The live requirements that have this one's conditions today, however many splits and merges away.
// For a live requirement, that's itself.
pub fn leads_to(edit tx: Tx, number: Int) -> List<Int> {
  tx.all<Int>("""
    with recursive descent as (
      select id, requirement, became from {access.conditions()} where requirement = {number}
      union
      select condition.id, condition.requirement, condition.became
      from descent join {access.conditions()} on condition.id = descent.became)
    select distinct requirement from descent where became is null order by requirement
    """)
}
