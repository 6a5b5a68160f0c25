[package]
name = "forerun"
version = "0.1.0"
edition = "2021"

[dependencies]
stet_climbers = { path = "../../dist/rust" }
