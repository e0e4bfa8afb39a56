[package]
name = "trees"
version = "0.1.0"
edition = "2024"
