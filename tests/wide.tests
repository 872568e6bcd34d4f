// A type with many fields nests as deep as a narrow one. This is mainly for test/wasm.sh.

import treebind { Bindable, ChildField, Nullable, Shape }
import ./chains { chain_of_elements, inner_r }
import ./helpers { bind }

fn expect_nests<T: Bindable>(shape: Shape) {
  binding = bind([shape])
  root = chain_of_elements(256)
  expect binding.write_from(binding.read_as<T>(root)).children == root.children
}

const inner = ChildField { ..inner_r, is_nullable: true }

type Listed = distinct Wide<List<Listed>>

test "a wide type nests 256 deep through a list" {
  expect_nests<Listed>(Shape { id: "R", children: [inner] })
}

type Single = distinct Wide<Nullable<Box<Single>>?>
type Piece = text(Text) | r(Nullable<Wide<List<Piece>>>)

test "a wide type nests 256 deep through a single child" {
  expect_nests<Single>(Shape { id: "R", children: [ChildField { ..inner, occurs: :optional }] })
}

test "a wide type nests 256 deep through mixed content" {
  expect_nests<Wide<List<Piece>>>(Shape { id: "R", children: [inner], body: :mixed("r", :trim) })
}

type Layered = text(Text) | r(Nullable<Box<Wide<List<Layered>>?>>)

test "a wide type nests 256 deep with three layers around each child" {
  expect_nests<Wide<List<Layered>>>(Shape { id: "R", children: [inner], body: :mixed("r", :trim) })
}

data Wide<T> {
  f00: Text?,
  f01: Text?,
  f02: Text?,
  f03: Text?,
  f04: Text?,
  f05: Text?,
  f06: Text?,
  f07: Text?,
  f08: Text?,
  f09: Text?,
  f10: Text?,
  f11: Text?,
  f12: Text?,
  f13: Text?,
  f14: Text?,
  f15: Text?,
  f16: Text?,
  f17: Text?,
  f18: Text?,
  f19: Text?,
  f20: Text?,
  f21: Text?,
  f22: Text?,
  f23: Text?,
  f24: Text?,
  f25: Text?,
  f26: Text?,
  f27: Text?,
  f28: Text?,
  f29: Text?,
  f30: Text?,
  f31: Text?,
  f32: Text?,
  f33: Text?,
  f34: Text?,
  f35: Text?,
  f36: Text?,
  f37: Text?,
  f38: Text?,
  f39: Text?,
  f40: Text?,
  f41: Text?,
  f42: Text?,
  f43: Text?,
  f44: Text?,
  f45: Text?,
  f46: Text?,
  f47: Text?,
  f48: Text?,
  f49: Text?,
  f50: Text?,
  f51: Text?,
  f52: Text?,
  f53: Text?,
  f54: Text?,
  f55: Text?,
  f56: Text?,
  f57: Text?,
  f58: Text?,
  f59: Text?,
  f60: Text?,
  f61: Text?,
  f62: Text?,
  f63: Text?,
  f64: Text?,
  f65: Text?,
  f66: Text?,
  f67: Text?,
  f68: Text?,
  f69: Text?,
  f70: Text?,
  f71: Text?,
  f72: Text?,
  f73: Text?,
  f74: Text?,
  f75: Text?,
  f76: Text?,
  f77: Text?,
  f78: Text?,
  f79: Text?,
  f80: Text?,
  f81: Text?,
  f82: Text?,
  f83: Text?,
  f84: Text?,
  f85: Text?,
  f86: Text?,
  f87: Text?,
  f88: Text?,
  f89: Text?,
  f90: Text?,
  f91: Text?,
  f92: Text?,
  f93: Text?,
  f94: Text?,
  f95: Text?,
  f96: Text?,
  f97: Text?,
  f98: Text?,
  f99: Text?,
  r: T,
}
