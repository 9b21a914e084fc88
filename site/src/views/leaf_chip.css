.leaf {
  display: inline-block;
  flex: none;
  width: 2.1rem;
  border-radius: 0.8rem 0.15rem;
  background: #a5d383;
  color: var(--ink);
  font-size: 0.75rem;
  font-weight: 700;
  line-height: 1.3rem;
  text-align: center;
}

.maple { background: #f58466 }
