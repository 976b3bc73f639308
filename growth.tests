test plan {
  256, 1      => Growth { capacity: 512, is_shared: true }
  256, 513    => Growth { capacity: 1024, is_shared: true }
  256, 16_384 => Growth { capacity: 16_384, is_shared: true }
  256, 16_385 => Growth { capacity: 16_385, is_shared: false }
  32_768, 1   => Growth { capacity: 65_536, is_shared: true }
  65_536, 1   => Growth { capacity: 65_536, is_shared: true }
}
