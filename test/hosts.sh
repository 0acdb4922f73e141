#!/bin/sh
# Builds the library as a crate, and runs the Rust caller's tests and README.md's example.
set -eu

stet build --lib rust aligner.stet -o dist/rust
cargo test --offline --quiet --manifest-path hosts/rust/Cargo.toml

cargo build --offline --quiet --manifest-path hosts/rust/Cargo.toml --package stet_aligner
rustdoc --test README.md --edition 2021 \
  --extern stet_aligner=hosts/rust/target/debug/libstet_aligner.rlib
