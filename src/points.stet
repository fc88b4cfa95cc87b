// The conditions that were live at one point, which is a baseline or the present.
import sql { Row }
import server/db { Tx }
import ./access
import ./comparison { State }
import ./condition_views { ConditionView }
import ./conditions { ConditionRow, StoredLink }
import ./evidence { Status }

pub type Point = baseline(Int) | present

data Stored is Row { id: Int, requirement: Int, wording_id: Int, status: Status }

fn Point.stored(self) -> sql.Rows<Stored> {
  match self {
    :present => "select id, requirement, wording_id, status from {conditions.live()}"
    :baseline(id) => """
      select id, requirement, wording_id, status from {access.baseline_conditions()}
      where baseline_id = {id}
      """
  }
}

fn Point.links(self) -> sql.Rows<StoredLink> {
  match self {
    :present => conditions.current_links()
    :baseline(id) => """
      select condition_id, test, result_id, is_stale from {access.baseline_links()}
      where baseline_id = {id}
      """
  }
}

pub fn Point.conditions(self) -> sql.Rows<State> {
  """
    select held.*, array(select test from {@links()} link where condition_id = held.id) as tests
    from {@stored()} held
    """
}

// Shows each of these as it was at this point, when it hadn't become anything.
pub fn Point.views(self, edit tx: Tx, held: [State]) -> List<ConditionView> {
  rows = held.map(it => {
    ConditionRow { id: it.id, requirement: it.requirement, wording_id: it.wording_id, became: none }
  })

  loaded = conditions.load_from(edit tx, rows, @links())
  condition_views.views(edit tx, rows, loaded)
}
