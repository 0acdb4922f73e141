[package]
name = "parcels"
version = "0.1.0"
edition = "2021"
rust-version = "1.89" # For File::try_lock.

[dependencies]
stet_aligner = { path = "../../dist/rust" }
