import ./art/figure { Figure }
import ./rules/roster { ClassId, enroll }

view Page() {
  <main class="light">
    <h1>"Roll Call on the Ceiling"</h1>
    for pupil in enroll(ClassId { number: 1, size: :large }) key pupil.name {
      <Figure child={pupil.child}/>
    }
  </main>
}
