import ./views/stage { Stage }

view Page() {
  <div class="editor"><Stage/></div>
}
