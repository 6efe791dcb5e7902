# What a Call Gives Up
A full-screen terminal program for arranging the ladder of sacrifices that a video call makes on a
weak connection.
