[package]
name = "storm-report"
version = "0.1.0"
edition = "2021"

[dependencies]
stet_rainfade = { path = "../../dist/rust" }
