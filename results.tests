test forecast {
  0, 100, 1000   => 0
  40, 100, 1000  => 450
  100, 100, 1000 => 1000
  100, 900, 1000 => 150
  40, 995, 1000  => 45
}
