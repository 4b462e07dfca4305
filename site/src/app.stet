import ./views/plate { Plate }

view Page() {
  <main class="flow"><Plate/></main>
}
