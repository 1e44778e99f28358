import ./screens/classroom { Classroom }

view Page() {
  <div class="school light">
    <header class="ceiling"><span class="name">"Roll Call on the Ceiling"</span></header>
    <main><Classroom/></main>
  </div>
}
