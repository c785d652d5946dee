import ./views/street { Street }

view Page() {
  <Street/>
}
