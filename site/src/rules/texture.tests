import ./droplets { Droplets }

test "the same butter is thicker and paler in smaller droplets" {
  coarse = Mixture { droplets: Droplets { large: 10 }, yolk: 70, water: 30 }
  fine = Mixture { ..coarse, droplets: Droplets { fine: 270 } }
  expect (thickness(coarse), paleness(coarse)) == (20, 20)
  expect (thickness(fine), paleness(fine)) == (67, 67)
  expect thickness(Mixture { ..fine, water: 230 }) == 54
  expect thickness(Mixture { ..fine, pool: 200 }) == 45
}

test "peaks take full thickness, with nothing split" {
  expect stage(100, 0) == :peaks
  expect stage(99, 0) == :soft_peaks and stage(100, 1) == :soft_peaks
  expect stage(100, 34) == :split
}
