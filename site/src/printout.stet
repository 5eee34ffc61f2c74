// The matrix on paper.
import browser
import ../../src/matrix { Matrix }
import ./lookup
import ./matrix_cells { ColumnHeading, GridCell }
import ./names { CauseName }

// As many as fit upright Letter or A4 paper, without breaking a long word.
const inspections_across = 4

// Paper can't scroll, so there the matrix is cut into narrower tables. They're only drawn while the
// page is being printed, since they'd double the screen's work. matrix_screen.css then hides the
// screen's grid.
pub view Printout(id: Str, matrix: Matrix) {
  var is_printing = false
  var has_print_styles = false  // A tool can apply those without printing.

  task follow_printing {
    window.on_beforeprint(_ => @is_printing = true)
    window.on_afterprint(_ => @is_printing = false)
    print_styles = window.match_media("print")
    @has_print_styles = print_styles.matches
    print_styles.on_change(change => @has_print_styles = change.matches)
  }

  if not @is_printing and not @has_print_styles { return }
  <div class="printout">
    for index, inspections in matrix.inspections.chunks(inspections_across) key index {
      <table>
        <thead>
          <tr>
            <th scope="col">"Cause"</th>
            for inspection in inspections {
              <th scope="col"><ColumnHeading id={id} inspection={inspection}/></th>
            }
          </tr>
        </thead>
        <tbody>
          for cause in matrix.causes {
            <tr>
              <th scope="row"><CauseName cause={cause}/></th>
              for inspection in inspections {
                cell = lookup.cell(inspection, cause.number) else never
                <td><GridCell cell={cell} stage={inspection.stage}/></td>
              }
            </tr>
          }
        </tbody>
      </table>
    }
  </div>
}
