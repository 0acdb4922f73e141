[package]
name = "parcels"
version = "0.1.0"
edition = "2021"

[dependencies]
stet_aligner = { path = "../../dist/rust" }
